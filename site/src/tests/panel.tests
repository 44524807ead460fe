// The panel's sliders and its help.
import test_tabs { css }
import ./helpers/setup { open_page }

with test_tabs

test "each slider says where it stands" {
  tab = open_page()
  expect tab.texts(css("output")) == ["30", "6", "50%", "4 min", "450 an hour", "0%"]
  tab.type("Vans", "12")
  tab.type("Seats", "3")
  tab.type("Allowed detour", "80")
  tab.type("Longest walk", "2")
  tab.type("Requests", "700")
  tab.type("Every area gets", "85")
  expect tab.texts(css("output")) == ["12", "3", "80%", "2 min", "700 an hour", "85%"]
  expect ["min", "max", "step"].map(name => tab.attribute("Every area gets", name) else "")
    == ["0", "100", "5"]
  expect ["min", "max", "step"].map(name => tab.attribute("Seats", name) else "") == ["1", "6", "1"]
}

test "the panel and the help say that the answer is for five evenings together" {
  tab = open_page()
  expect tab.is_visible("Fewest vans that serve 90% of requests over five evenings together")
  tab.click("How it works")
  help = tab.texts(css("dialog p")).join(" ")
  expect help.contains(
    "90% of requests over the five evenings together. A single evening may fall short."
  )
}

test "the help explains the seats, the areas, the floor, the figures and the marks" {
  tab = open_page()
  tab.click("How it works")
  help = tab.texts(css("dialog p")).join(" ")
  for words in [
    "“Seats”", "five-minute walk", "Every area gets", "Riders' report", "Who's turned away",
  ] {
    expect (words, help.contains(words)) == (words, true)
  }
}
