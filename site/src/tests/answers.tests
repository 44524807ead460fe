// The panel's three answers, and the figures under each.
import test_tabs { BrowserTab, css, wait }
import ../city/bridges { Bridge }
import ../page/draft { Draft }
import ./helpers/edits { make, set_floor }
import ./helpers/on_map { click_on, remove_and_put_back }
import ./helpers/reading {
  costs, fleets, key_to_marks, report_column, report_lines, saved_plan, switch,
}
import ./helpers/setup { open_page, opening_plan, save_plan }

with test_tabs

const opening_costs: List<Text> = [
  "8.4 min door to door · worst: Docks 84%",
  "10.3 min door to door · worst: Downtown 84%",
  "12.0 min door to door · worst: Outskirts 77%",
]

// The third answer, the line under it, one area's line of its report, and its refusals.
fn third_answer(tab: BrowserTab, area: Str) -> List<Text> {
  wait(2s)
  if not tab.is_checked(switch) { tab.click(switch) }
  tab.click("Riders' report")
  line = report_column(tab, 0).find(Text(area)) else panic("the report has every area")
  served = "{report_column(tab, 4)[line]} of {report_column(tab, 1)[line]}"
  tab.click("Back to the city")
  [fleets(tab)[2], costs(tab)[2], served, key_to_marks(tab).cut_text(" in five").0]
}

// These are the answers that the study gives when it's run by itself, outside the page.
test "the panel says how few vans would do, and says again when the meeting points change" {
  set_time_limit(720s)
  tab = open_page()
  wait(2s)
  expect fleets(tab) == ["47", "36", "29"]
  expect tab.is_visible("Your meeting points save 7 vans.")
  tab.click("Try 29")
  expect tab.value("Vans") == "29"

  tab.click("Clear")
  expect fleets(tab) == ["47", "36", "…"]
  wait(2s)
  expect fleets(tab) == ["47", "36", "36"]
  expect tab.is_visible("So far, walking saves no vans.")
}

test "each answer has its door-to-door time and its worst-served area, whatever Vans says" {
  set_time_limit(720s)
  tab = open_page()
  expect costs(tab) == ["", "", ""]
  wait(2s)
  expect costs(tab) == opening_costs
  tab.type("Vans", "12")
  expect fleets(tab) == ["47", "36", "29"] and costs(tab) == opening_costs
  tab.type("Every area gets", "5")
  expect costs(tab) == ["", "", ""]
}

test "with two bridges closed and no detour, the panel has the fleets that last five evenings" {
  set_time_limit(720s)
  closed = [Bridge.middle.street, Bridge.south.street]
  tab = open_page(plan: Draft { ..opening_plan(), closed, detour_percent: 0 })
  wait(2s)
  expect fleets(tab) == ["54", "52", "40"]
  expect tab.is_visible("Your meeting points save 12 vans.") and tab.is_visible("Try 40")
}

test "closing the north bridge, with 3 seats and a floor of 80%, changes all three answers" {
  set_time_limit(720s)
  tab = open_page(gpu: :not_drawing, is_paused: true)
  tab.click("Close streets")
  click_on(tab, Bridge.north.at)
  tab.type("Seats", "3")
  set_floor(tab, 80)
  expect saved_plan(tab).closed == [5] and fleets(tab) == ["50", "39", "35"]
  expect costs(tab) == [
    "8.5 min door to door · worst: Docks 83%",
    "10.6 min door to door · worst: Docks 83%",
    "12.0 min door to door · worst: Outskirts 80%",
  ]

  tab.click(switch)
  expect key_to_marks(tab).starts_with("363 refusals at 161 doors")
}

// ## The detour, the longest walk and the demand

// One slider moves at a time, so that a change to another can't be what restarts the search.
test "the detour, the longest walk and the demand each change how few vans would do" {
  set_time_limit(720s)
  tab = open_page()
  wait(2s)
  tab.type("Longest walk", "2")
  expect fleets(tab) == ["47", "36", "…"]
  wait(2s)
  expect fleets(tab) == ["47", "36", "34"]

  tab.type("Longest walk", "4")
  wait(2s)
  tab.type("Allowed detour", "0")
  wait(2s)
  expect fleets(tab) == ["47", "42", "34"]

  tab.type("Allowed detour", "50")
  wait(2s)
  tab.type("Requests", "100")
  wait(2s)
  expect fleets(tab) == ["15", "11", "10"]
}

test "the panel settles on the latest demand's answer, and stays there" {
  set_time_limit(720s)
  tab = open_page()
  tab.type("Requests", "900")
  wait(300ms)
  expect fleets(tab) == ["…", "…", "…"]
  tab.type("Requests", "50")
  for _ in 0..10 {
    wait(2s)
    expect fleets(tab) == ["10", "7", "6"]
  }

  tab.type("Requests", "900")
  wait(2s)
  expect fleets(tab) == ["87", "65", "53"]
}

test "with no walk at all, the meeting points save nothing" {
  set_time_limit(720s)
  tab = open_page()
  tab.type("Longest walk", "0")
  wait(2s)
  expect fleets(tab) == ["47", "36", "36"] and tab.is_visible("So far, walking saves no vans.")
  expect costs(tab)[1..] == [opening_costs[1], opening_costs[1]]
  tab.click(switch)
  expect key_to_marks(tab).starts_with("441 refusals at 178 doors in five evenings, by 36 vans")
}

test "the longest walk and the longest detour save 11 vans, and Outskirts pays for them" {
  set_time_limit(720s)
  tab = open_page()
  tab.type("Longest walk", "5")
  tab.type("Allowed detour", "100")
  expect third_answer(tab, "Outskirts")[2..] == ["772 (70%) of 1,092", "395 refusals at 172 doors"]
  expect fleets(tab) == ["47", "34", "23"] and tab.is_visible("Your meeting points save 11 vans.")
  expect costs(tab).map(cost => cost.cut(' ').0) == ["8.4", "12.0", "14.3"]
}

// ## The floor

test "the panel settles on the latest floor's answer, and stays there" {
  set_time_limit(720s)
  tab = open_page()
  tab.type("Every area gets", "95")
  wait(300ms)
  expect fleets(tab) == ["…", "…", "…"]
  tab.type("Every area gets", "80")
  for _ in 0..10 {
    wait(2s)
    expect fleets(tab) == ["47", "36", "30"] and costs(tab)[2].ends_with("worst: Outskirts 80%")
  }

  tab.click("Riders' report")
  expect report_column(tab, 4)[7] == "881 (80%)"
}

test "on a quiet evening, meeting points can cost a van, and a tie for worst goes to Downtown" {
  set_time_limit(720s)
  tab = open_page()
  tab.type("Requests", "50")
  set_floor(tab, 95)
  expect fleets(tab) == ["27", "12", "13"] and tab.is_visible("Your meeting points cost 1 van.")
  set_floor(tab, 100)
  expect fleets(tab) == ["35", "20", "20"]
  expect costs(tab).map(cost => cost.ends_with("worst: Downtown 100%")) == [true, true, true]
  tab.click("Riders' report")
  expect report_lines(tab)[8] == "Whole city|476|476 (100%)|476 (100%)|476 (100%)"
}

test "an answer that's over 120 has the figures of 120 vans, and says so" {
  set_time_limit(720s)
  tab = open_page()
  set_floor(tab, 100)
  expect fleets(tab) == ["over 120", "over 120", "108"]
  expect costs(tab)[..2] == [
    "With 120 vans: 6.5 min door to door · worst: Docks 99%",
    "With 120 vans: 8.9 min door to door · worst: Downtown 99%",
  ]

  expect not costs(tab)[2].contains("vans")
  tab.click("Riders' report")
  expect report_lines(tab)[0] == "Fewest vans||over 120|over 120|108"
  expect (report_column(tab, 2)[6], report_column(tab, 3)[1]) == ("291 (99%)", "873 (99%)")
  expect tab.texts(css(".caveat")) == [
    "Solo taxis: no fleet passes, so these are the figures of 120 vans.",
    "Shared, door to door: no fleet passes, so these are the figures of 120 vans.",
  ]
}

test "there's a fleet to try only if the third answer has one, and a saving only if both do" {
  set_time_limit(720s)
  tab = open_page()
  tab.click(switch)
  set_floor(tab, 100)
  expect fleets(tab) == ["over 120", "over 120", "108"]
    and tab.texts(css(".verdict")) == ["Try 108"]
  expect key_to_marks(tab).starts_with("0 refusals at 0 doors")
  tab.click("Try 108")
  expect tab.value("Vans") == "108" and fleets(tab) == ["over 120", "over 120", "108"]

  tab.type("Requests", "900")
  wait(2s)
  expect fleets(tab) == List.filled(3, "over 120") and tab.count(css(".verdict *")) == 0
  expect key_to_marks(tab).starts_with("118 refusals at 54 doors in five evenings, by 120 vans")
}

// ## The size of the vans

const four_seat_costs: List<Text> = [
  "8.4 min door to door · worst: Docks 84%",
  "10.2 min door to door · worst: Downtown 84%",
  "12.0 min door to door · worst: Outskirts 76%",
]

const four_seat_key = "438 refusals at 188 doors in five evenings, by 30 vans"

test "with 4 seats, the answers, their figures, the report and the marks are for that size" {
  set_time_limit(720s)
  tab = open_page(plan: Draft { ..opening_plan(), seats: 4 })
  wait(2s)
  expect fleets(tab) == ["47", "36", "30"] and costs(tab) == four_seat_costs
  expect tab.is_visible("Your meeting points save 6 vans.")
  tab.click(switch)
  expect key_to_marks(tab).starts_with(four_seat_key)

  tab.click("Riders' report")
  expect tab.is_visible("A shared van has 4 seats, and a solo taxi has 1.")
  expect report_column(tab, 3)[1] == "747 (84%)"
  expect report_column(tab, 4)[7..=8] == ["837 (76%)", "4,028 (90%)"]
  tab.click("Back to the city")
  set_floor(tab, 90)
  expect fleets(tab) == ["52", "50", "36"]
}

test "with 1 seat, sharing from door to door is the same as solo taxis" {
  set_time_limit(720s)
  tab = open_page(plan: Draft { ..opening_plan(), seats: 1 })
  wait(2s)
  expect fleets(tab) == ["47", "47", "43"]
  expect costs(tab)
    == [opening_costs[0], opening_costs[0], "9.9 min door to door · worst: Outskirts 79%"]
  tab.click("Riders' report")
  expect tab.is_visible("A shared van has 1 seat, and a solo taxi has 1.")
  expect report_column(tab, 3) == report_column(tab, 2) and report_column(tab, 4)[7] == "865 (79%)"
}

test "moving Seats blanks the shared answers at once, and they settle on the latest size" {
  set_time_limit(720s)
  tab = open_page(plan: Draft { ..opening_plan(), seats: 2 })
  wait(2s)
  expect fleets(tab) == ["47", "40", "36"]
  expect costs(tab).map(cost => cost.cut(' ').0) == ["8.4", "10.0", "11.5"]
  tab.click(switch)
  expect key_to_marks(tab).contains("by 36 vans")

  // The first look is at once, and the second is just as the searches begin.
  tab.type("Seats", "3")
  for pause in [0ms, 300ms] {
    wait(pause)
    expect fleets(tab) == ["47", "…", "…"] and costs(tab) == [opening_costs[0], "", ""]
    expect key_to_marks(tab).starts_with("Refusals will be")
  }

  tab.type("Seats", "4")
  for _ in 0..10 {
    wait(2s)
    expect fleets(tab) == ["47", "36", "30"] and costs(tab) == four_seat_costs
    expect key_to_marks(tab).starts_with(four_seat_key)
  }
}

// Each move comes before a restarted search would have begun.
test "the solo taxis' answer comes even while Seats keeps moving" {
  set_time_limit(720s)
  tab = open_page()
  for move in 0..10 {
    make(tab, :seats(move % 5))
    wait(200ms)
  }

  expect fleets(tab) == ["47", "…", "…"]
}

// ## Equally near meeting points

const avenues_at_90: List<Text> = [
  "27",
  "12.1 min door to door · worst: University 90%",
  "564 (90%) of 625",
  "278 refusals at 113 doors",
]

test "taking a point off the avenues and putting it back changes no answer or figure" {
  set_time_limit(720s)
  tab = open_page(gpu: :not_drawing, is_paused: true)
  tab.click("Line avenues")
  at_first = third_answer(tab, "Outskirts")
  expect at_first == [
    "25",
    "12.2 min door to door · worst: Outskirts 84%",
    "919 (84%) of 1,092",
    "420 refusals at 153 doors",
  ]

  remove_and_put_back(tab, 69)
  expect third_answer(tab, "Outskirts") == at_first

  set_floor(tab, 90)
  expect third_answer(tab, "University") == avenues_at_90 and fleets(tab) == ["52", "45", "27"]
  expect tab.is_visible("Your meeting points save 18 vans.")
  remove_and_put_back(tab, 28)
  expect third_answer(tab, "University") == avenues_at_90
  tab.reload()
  expect third_answer(tab, "University") == avenues_at_90
}

test "a plan that was saved with its points in another order has the same answer" {
  set_time_limit(720s)
  tab = open_page()
  tab.click("Line avenues")
  plan = saved_plan(tab)
  points = each(plan.points.reversed(), plan.points.sorted())
  save_plan(tab, Draft { ..plan, points, floor_percent: 90 })
  tab.reload()
  expect third_answer(tab, "University") == avenues_at_90
}

test "a new point gets the doors that it's equally near, if its corner has the higher number" {
  set_time_limit(720s)
  opening = opening_plan()
  tab = open_page(plan: Draft { ..opening, points: opening.points + [67] })
  expect third_answer(tab, "Outskirts") == [
    "29",
    "11.9 min door to door · worst: Outskirts 80%",
    "876 (80%) of 1,092",
    "431 refusals at 185 doors",
  ]

  save_plan(tab, Draft { ..opening, points: opening.points + [89] })
  expect third_answer(tab, "Outskirts") == [
    "30",
    "12.0 min door to door · worst: Outskirts 79%",
    "870 (79%) of 1,092",
    "410 refusals at 187 doors",
  ]
}
