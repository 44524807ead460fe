// A followed van: its card, and the seats on its roof.
import shading { clamp, sqrt, vec2 }
import test_tabs { BrowserTab, css, wait }
import ../itinerary { Itinerary }
import ../page/draft { Draft }
import ../page/wording { time_of_day }
import ../scene/dyes
import ../scene/lens { max_zoom }
import ../scene/vans { Pose }
import ./helpers/on_map { color_on, follow, has_hue, lens_of }
import ./helpers/reading { evening_of, fleets }
import ./helpers/setup { frame, open_page, opening_plan, seconds_a_frame, skip, twin_world }

with test_tabs

fn card_heading(tab: BrowserTab) -> List<Text> {
  tab.texts(css(".van-card h2, .van-card header > span"))
}

test "a followed van's card lists its stops and their promises, and the map marks them" {
  set_time_limit(720s)
  (tab, world) = (open_page(gpu: :drawing, is_paused: true), twin_world())
  number = world.service.vans.find_where(van => van.aboard.size == 3) else panic("none has three")
  calls = Itinerary.of(world, number).calls
  follow(tab, world.place_of(number))
  expect tab.is_visible("Van {number + 1}") and tab.is_visible("3 of 6 seats taken")
  expect tab.texts(css(".van-card li")) == calls.map(call => {
    errand = if call.errand == :pick_up { "Pick up" } else { "Drop off" }
    "{time_of_day(call.expected)} {errand} promised by {time_of_day(call.promised)}"
  })

  last = calls[calls.size - 1]
  expect has_hue(color_on(tab, last.at), dyes.color_of(last.dye))
  tab.click("Stop following")
  expect not tab.is_visible("Van {number + 1}")
}

// ## The size of the vans

// The lens takes a while to catch up with the van that it follows.
fn zoom_right_in(tab: BrowserTab) {
  for _ in 0..3 { tab.click("Zoom in") }
  skip(tab, 5s)
}

// How many seats are lighter than the glass, once the lens is right in on this van.
fn seats_on_roof(tab: BrowserTab, van: Pose) -> Int {
  var lens = lens_of(tab)
  lens.drag(lens.window / 2, lens.window / 2, max_zoom)
  lens.look_at(van.at)
  emphasis = clamp(sqrt(lens.meters_per_pixel() / 2.6), 0.6, 1.9)

  // The last look is at the glass, between the back four.
  lightness = List.filled_by(7, seat => {
    (ahead, aside) = (5.5 - F32(seat / 2) * 10.5, F32(seat % 2) * 9.6 - 4.8)
    offset = if seat < 6 { vec2(ahead, aside) } else { vec2(-10.25, 0) }
    pixel = lens.to_pixel(
      van.at + (van.forward * offset.x + van.forward.perpendicular() * offset.y) * emphasis
    )
    color = tab.color_at(css("canvas"), F64(pixel.x), F64(pixel.y))
    Int(color.r) + color.g + color.b
  })

  lightness[..6].count(seat => seat > lightness[6] + 60)
}

test "a followed van grows where it stands, and the evening carries on with larger vans" {
  set_time_limit(720s)
  tab = open_page(plan: Draft { ..opening_plan(), seats: 2 }, gpu: :drawing, is_paused: true)
  var world = twin_world(seats: 2)
  van = world.bodies[13].pose_at(world.part)
  follow(tab, van.at)
  expect card_heading(tab) == ["Van 14", "2 of 2 seats taken"]
  (stops, figures) = (tab.texts(css(".van-card li")), evening_of(tab))
  zoom_right_in(tab)
  expect seats_on_roof(tab, van) == 2

  tab.type("Seats", "6")
  wait(frame)
  expect card_heading(tab) == ["Van 14", "2 of 6 seats taken"] and seats_on_roof(tab, van) == 6
  expect tab.texts(css(".van-card li")) == stops
  expect evening_of(tab) == figures and figures.has("20:25")

  // The twin says which van will be the first to have three riders, and when.
  world.obey(world.service.scenario, 30, 6)
  tab.set_gpu_drawing(false)
  tab.click("Stop following")
  tab.click("Show all")
  tab.click("Normal")
  while world.service.vans.all(it => it.aboard.size < 3) {
    wait(frame)
    world.advance(seconds_a_frame)
  }

  tab.click("Pause")
  fullest = world.service.vans.find_where(it => it.aboard.size == 3) else panic("one has three")
  follow(tab, world.place_of(fullest))
  expect card_heading(tab) == ["Van {fullest + 1}", "3 of 6 seats taken"]
  expect tab.texts(css("time"))[0] < "20:30"
}

test "a van that's too full for the new size keeps its riders' seats, until they've got out" {
  set_time_limit(720s)
  (tab, world) = (open_page(gpu: :not_drawing, is_paused: true), twin_world())
  number = world.service.vans.find_where(van => van.aboard.size == 3 == van.stops.size)
    else panic("none has just three drop-offs")
  follow(tab, world.place_of(number))
  stops = tab.texts(css(".van-card li"))
  tab.type("Seats", "1")
  wait(frame)
  expect card_heading(tab)[1] == "3 of 3 seats taken" and tab.texts(css(".van-card li")) == stops

  tab.click("Normal")
  while tab.count(css(".van-card li")) > 1 { wait(frame) }
  expect card_heading(tab)[1] == "1 of 1 seat taken"
}

test "a new van has the chosen seats, which Start over resets and Undo restores" {
  set_time_limit(720s)
  tab = open_page(plan: Draft { ..opening_plan(), seats: 4 }, gpu: :drawing, is_paused: true)
  var world = twin_world(seats: 4)
  world.obey(world.service.scenario, 31, 4)
  van = world.bodies[30].pose
  tab.type("Vans", "31")
  wait(frame)
  follow(tab, van.at)
  zoom_right_in(tab)
  expect card_heading(tab) == ["Van 31", "0 of 4 seats taken"] and seats_on_roof(tab, van) == 4

  tab.set_gpu_drawing(false)
  tab.click("Start over")
  wait(2s)
  expect tab.value("Seats") == "6" and fleets(tab) == ["47", "36", "29"]
  tab.click("Undo")
  wait(2s)
  expect tab.value("Seats") == "4" and fleets(tab) == ["47", "36", "30"]
  tab.reload()
  expect tab.value("Seats") == "4"
}
