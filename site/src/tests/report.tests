// The riders' report.
import test_tabs { css, wait }
import ./helpers/edits { set_floor }
import ./helpers/reading { costs, fleets, report_column, report_lines }
import ./helpers/setup { open_page }

with test_tabs

const opening_report: List<Text> = [
  "Fewest vans||47|36|29",
  "Downtown|879|830 (94%)|739 (84%)|808 (91%)",
  "Station|588|563 (95%)|576 (97%)|576 (97%)",
  "University|625|557 (89%)|563 (90%)|583 (93%)",
  "Old Town|518|492 (94%)|516 (99%)|511 (98%)",
  "Market|472|433 (91%)|434 (91%)|440 (93%)",
  "Docks|292|248 (84%)|258 (88%)|264 (90%)",
  "Outskirts|1,092|953 (87%)|939 (85%)|844 (77%)",
  "Whole city|4,466|4,076 (91%)|4,025 (90%)|4,026 (90%)",
  "Walking||0.0|0.0|2.4",
  "Waiting||3.6|2.6|2.1",
  "Riding||4.7|7.7|7.5",
  "Door to door||8.4|10.3|12.0",
]

test "the report has the three answers side by side, and Vans changes none of them" {
  set_time_limit(720s)
  tab = open_page()
  wait(2s)
  tab.type("Vans", "12")
  tab.click("Riders' report")
  expect tab.texts(css("dialog thead th"))[1..]
    == ["Requests", "Solo taxis", "Shared, door to door", "Shared, with a walk"]
  expect report_lines(tab) == opening_report and tab.count(css(".caveat")) == 0
  expect tab.is_visible("A shared van has 6 seats, and a solo taxi has 1.")
  tab.click("Back to the city")
  expect tab.count(css("dialog")) == 0
}

// An open report covers the controls, so the changes come from another tab.
test "an open report blanks just the answers that a change restarts" {
  set_time_limit(720s)
  (tab, other) = (open_page(), open_page())
  set_floor(tab, 90)
  expect costs(tab).map(cost => cost.cut(' ').0) == ["8.1", "10.0", "11.8"]
  tab.click("Riders' report")
  kept = [1, 2, 3].map(column => report_column(tab, column))
  expect kept[2][..2] == ["45", "798 (90%)"]

  other.click("Line avenues")
  expect fleets(tab) == ["52", "45", "…"] and costs(tab)[2] == ""
  expect report_column(tab, 4) == List.filled(13, "…")
  expect [1, 2, 3].map(column => report_column(tab, column)) == kept
  wait(2s)
  expect fleets(tab)[2] == "27" and costs(tab)[2] == "12.1 min door to door · worst: University 90%"
  expect (report_column(tab, 4)[3], report_column(tab, 4)[7]) == ("564 (90%)", "994 (91%)")
  expect [1, 2, 3].map(column => report_column(tab, column)) == kept

  other.click("Clear")
  wait(2s)
  expect report_column(tab, 4) == kept[2] and costs(tab)[2] == costs(tab)[1]

  other.type("Requests", "50")
  expect report_lines(tab)[1] == "Downtown|…|…|…|…"
}

test "an open report follows Seats in another tab, and keeps the solo taxis' column" {
  set_time_limit(720s)
  (tab, other) = (open_page(), open_page())
  wait(2s)
  tab.click("Riders' report")
  solo = report_column(tab, 2)
  other.type("Seats", "3")
  expect tab.is_visible("A shared van has 3 seats, and a solo taxi has 1.")
  expect [2, 3, 4].map(column => report_column(tab, column))
    == [solo, List.filled(13, "…"), List.filled(13, "…")]
  wait(2s)
  expect report_lines(tab)[0] == "Fewest vans||47|37|33"
}
