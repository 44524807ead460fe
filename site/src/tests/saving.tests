// The plan that the browser keeps, and that its tabs share.
import json
import test_tabs { wait }
import ../city/bridges { Bridge }
import ../city/island { cell }
import ../page/draft { Draft }
import ../scene/signs
import ./helpers/edits { Change, make, set_floor }
import ./helpers/on_map { click_on, color_on, has_hue }
import ./helpers/reading { fleets, settings_of }
import ./helpers/setup { open_page, opening_plan, skip }

with test_tabs

test "the planner's meeting points and closed streets are still there after a reload" {
  set_time_limit(720s)
  tab = open_page(gpu: :not_drawing)
  (corner, bridge) = (cell(12, 2).place(), Bridge.middle.at)
  click_on(tab, corner)
  tab.click("Close streets")
  click_on(tab, bridge)
  tab.reload()
  expect tab.is_visible("7 meeting points")

  skip(tab, 1s)
  expect has_hue(color_on(tab, corner), signs.mint)
  expect color_on(tab, bridge).r > 110 and color_on(tab, bridge).g < 70
}

type Changes = List<Change> where it.size <= 5

test "whatever the planner changes is the same after a reload" (changes: Changes) {
  set_time_limit(720s)
  tab = open_page()
  for change in changes { make(tab, change) }
  before = settings_of(tab)
  tab.reload()
  expect settings_of(tab) == before
}

test "two tabs work on one plan, and neither undoes the other's changes" {
  (first, second) = (open_page(), open_page())
  make(first, :toggle_point(3))
  make(second, :toggle_street(3))
  make(first, :vans(2))
  make(second, :floor(4))
  make(first, :seats(2))
  for tab in [first, second] {
    expect settings_of(tab).shown
      == "41, 3, 50%, 4 min, 450 an hour, 80%, 7 meeting points, 1 closed street"
  }
}

test "the plan can still be changed when it can't be saved" {
  tab = open_page()
  tab.set_storage_full(true)
  make(tab, :toggle_point(3))
  make(tab, :toggle_street(3))
  expect settings_of(tab).shown.ends_with(", 7 meeting points, 1 closed street")
}

// ## Plans that an older page saved

// Such a plan has these fields, and then whichever others its page knew of.
const oldest_fields =
  `"points": [164, 199, 60, 48, 291, 257], "closed": [26, 46], "fleet_size": 30, `
    + `"walk_minutes": 4, "detour_percent": 0, "requests_per_hour": 450`

test "a plan that was saved before there was a floor opens whole, at 0%" {
  set_time_limit(720s)
  tab = open_page(saved_text: "\{{oldest_fields}}")
  wait(2s)
  expect settings_of(tab).shown
    == "30, 6, 0%, 4 min, 450 an hour, 0%, 6 meeting points, 2 closed streets"
  expect fleets(tab) == ["54", "52", "40"]
  set_floor(tab, 95)
  expect fleets(tab) == ["118", "120", "98"]
}

test "a plan that was saved before there was Seats opens whole, with 6" {
  set_time_limit(720s)
  tab = open_page(saved_text: "\{{oldest_fields}, \"floor_percent\": 85}")
  wait(2s)
  expect settings_of(tab).shown
    == "30, 6, 0%, 4 min, 450 an hour, 85%, 6 meeting points, 2 closed streets"
  expect fleets(tab) == ["57", "61", "43"]
}

// ## Saved text that was changed by hand

// The three bridges can't all be closed, and there's no corner 380 or street 9000.
test "a saved plan that doesn't fit the city keeps its sliders and its other points" {
  closed = each("[5, 26, 46]", "[9000]")
  sliders = `"fleet_size": 9, "walk_minutes": 2, "detour_percent": 0, "requests_per_hour": 50`
  tab = open_page(saved_text: "\{\"points\": [12, 380], \"closed\": {closed}, {sliders}}")
  expect settings_of(tab).shown
    == "9, 6, 0%, 2 min, 50 an hour, 0%, 1 meeting point, 0 closed streets"
}

test "saved text that isn't a plan, or has a slider out of range, gives the opening plan" {
  set_time_limit(720s)
  twelve_vans = json.encode(Draft { ..opening_plan(), fleet_size: 12 })
  tab = open_page(saved_text: each("oops", twelve_vans.replace(`"seats":6`, `"seats":9`)))
  wait(2s)
  expect settings_of(tab).shown
    == "30, 6, 50%, 4 min, 450 an hour, 0%, 6 meeting points, 0 closed streets"
  expect fleets(tab) == ["47", "36", "29"]
}
