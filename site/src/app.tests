// The page's main job, from start to finish. Its other tests are in tests/, by subject.
import test_tabs { wait }
import ./tests/helpers/reading { fleets }
import ./tests/helpers/setup { open_page }

with test_tabs

test "README.md's example: lining the avenues takes the third answer from 29 to 25" {
  set_time_limit(720s)
  tab = open_page()
  wait(2s)
  expect fleets(tab) == ["47", "36", "29"] and tab.is_visible("6 meeting points")
  tab.click("Line avenues")
  wait(2s)
  expect fleets(tab) == ["47", "36", "25"] and tab.is_visible("33 meeting points")
  expect tab.is_visible("Your meeting points save 11 vans.")
  tab.click("Try 25")
  expect tab.value("Vans") == "25"
}
