import json
import random
import shading { Vec2, clamp, sqrt, vec2 }
import test_tabs { BoundingBox, BrowserTab, css, open_blank_tab, open_tab, wait }
import ./city/city { City }
import ./city/island { cell }
import ./city/layout { District }
import ./itinerary { Itinerary }
import ./page/draft { Draft }
import ./page/tools { Tool }
import ./page/wording { time_of_day }
import ./scene/dyes
import ./scene/lens { max_zoom }
import ./scene/vans { Pose }
import ./service/scenario { Percent }
import ./service/service { Seats }
import ./world { World }
import ./tests/helpers/edits { set_floor }
import ./tests/helpers/on_map {
  are_mostly, click_on, color_on, colors_on, differences, follow, has_hue, lens_of, tab_to_map,
}
import ./tests/helpers/reading { fleets, saved_plan, switch }
import ./tests/helpers/setup { frame, seconds_a_frame, skip, twin_world }

with test_tabs

fn open_map(saved_seats: Seats? = none) -> BrowserTab {
  tab = open_blank_tab()
  if saved_seats is some(seats) { save_seats(tab, seats) }
  tab.add_gpu()
  tab.resize(1140, 600)
  tab.set_frame_rate(4)
  tab.visit("/")
  wait(frame * 2 + 50ms)
  tab
}

test "the panel has the figures of the last half hour, and the clock" {
  set_time_limit(720s)
  tab = open_map()
  tab.click("Pause")
  total = twin_world(frames: 1).logbook.total()
  expect tab.texts(css("time")) == ["20:25"]
  expect tab.texts(css(".figures dd")) == [
    "{(100.0 * F64(total.accepted) / F64(total.asked)).to_fixed(0)}%",
    (F64(total.riding) / F64(total.driving)).to_fixed(1),
    "{(100.0 * F64(total.driving_empty) / F64(total.driving)).to_fixed(0)}%",
    "{(F64(total.walking) / F64(total.accepted) / 60.0).to_fixed(1)} min",
  ]

  skip(tab, 10s)
  expect tab.texts(css("time")) == ["20:25"]
}

test "with a tiny fleet, most requests are turned away" {
  set_time_limit(720s)
  tab = open_map()
  tab.type("Vans", "3")
  tab.click("Fast")
  skip(tab, 30s)
  expect tab.texts(css("time")) == ["20:55"]
  served = tab.texts(css(".figures dd"))[0].strip_suffix("%")?.to_int()
  expect served is some(percent) and 0 < percent < 25
}

test "each slider says where it stands" {
  tab = open_tab("/")
  expect tab.texts(css("output")) == ["30", "6", "50%", "4 min", "450 an hour", "0%"]
  tab.type("Vans", "12")
  tab.type("Seats", "3")
  tab.type("Allowed detour", "80")
  tab.type("Longest walk", "2")
  tab.type("Requests", "700")
  tab.type("Every area gets", "85")
  expect tab.texts(css("output")) == ["12", "3", "80%", "2 min", "700 an hour", "85%"]
  expect ["min", "max", "step"].map(name => tab.attribute("Every area gets", name) else "")
    == ["0", "100", "5"]
  expect ["min", "max", "step"].map(name => tab.attribute("Seats", name) else "") == ["1", "6", "1"]
}

fn put_finger(tab: BrowserTab, finger: Int, pixel: Vec2) {
  tab.finger_down(css("canvas"), F64(pixel.x), F64(pixel.y), finger: finger)
}

fn slide_finger(tab: BrowserTab, finger: Int, pixel: Vec2) {
  tab.finger_move(css("canvas"), F64(pixel.x), F64(pixel.y), finger: finger)
}

// A click removes a meeting point if there's one there, and otherwise adds one.
fn has_point_at(tab: BrowserTab, at: Vec2) -> Bool {
  if not tab.is_disabled("Show all") { tab.click("Show all") }
  click_on(tab, at)
  was_there = tab.is_visible("5 meeting points")
  click_on(tab, at)
  was_there
}

test "a pinch that begins on a meeting point doesn't throw it to the other finger" {
  set_time_limit(720s)
  tab = open_map()
  tab.set_gpu_drawing(false)
  docks = District.docks.center.place()
  elsewhere = lens_of(tab).to_pixel(cell(12, 2).place())
  put_finger(tab, 1, elsewhere)
  put_finger(tab, 2, lens_of(tab).to_pixel(docks))
  slide_finger(tab, 1, elsewhere - vec2(20, 0))
  tab.finger_up(finger: 2)
  slide_finger(tab, 1, elsewhere - vec2(24, 0))
  tab.finger_up(finger: 1)
  expect has_point_at(tab, docks)
}

// Fingers never land or lift at quite the same time, so either may slide while it's alone.
test "no gesture with two fingers changes a meeting point" {
  set_time_limit(720s)
  tab = open_map()
  tab.click("Pause")
  tab.set_gpu_drawing(false)
  station = District.station.center.place()
  (on_point, off_point) =
    (lens_of(tab).to_pixel(station), lens_of(tab).to_pixel(cell(12, 2).place()))
  for starts in [[on_point, off_point], [off_point, on_point]] {
    for head_start in [vec2(0, 0), vec2(35, 0)] {
      for last in [1, 2] {
        put_finger(tab, 1, starts[0])
        slide_finger(tab, 1, starts[0] + head_start)
        put_finger(tab, 2, starts[1])
        slide_finger(tab, 2, starts[1] + vec2(0, 40))
        tab.finger_up(finger: 3 - last)
        slide_finger(tab, last, starts[last - 1] + vec2(70, 70))
        tab.finger_up(finger: last)
        expect tab.is_visible("6 meeting points") and has_point_at(tab, station)
      }
    }
  }
}

test "one finger drags a meeting point" {
  set_time_limit(720s)
  tab = open_map()
  tab.set_gpu_drawing(false)
  (docks, goal) = (District.docks.center.place(), cell(12, 2).place())
  put_finger(tab, 1, lens_of(tab).to_pixel(docks))
  slide_finger(tab, 1, lens_of(tab).to_pixel(goal))
  tab.finger_up()
  expect has_point_at(tab, goal) and not has_point_at(tab, docks)
}

test "with no meeting points, nobody walks" {
  set_time_limit(720s)
  tab = open_map()
  tab.click("Clear")
  tab.click("Fast")
  skip(tab, 31s)
  expect tab.is_visible("0 meeting points")
  expect tab.texts(css(".figures dd"))[3] == "0.0 min"
}

test "the panel and the help say that the answer is for five evenings together" {
  tab = open_tab("/")
  expect tab.is_visible("Fewest vans that serve 90% of requests over five evenings together")
  tab.click("How it works")
  help = tab.texts(css("dialog p")).join(" ")
  expect help.contains(
    "90% of requests over the five evenings together. A single evening may fall short."
  )
}

test "a followed van's card lists its stops and their promises, and the map marks them" {
  set_time_limit(720s)
  (tab, world) = (open_map(), twin_world())
  number = world.service.vans.find_where(van => van.aboard.size == 3) else panic("none has three")
  calls = Itinerary.of(world, number).calls
  tab.click("Pause")
  tab.click("Follow a van")
  click_on(tab, world.place_of(number))
  wait(frame)
  expect tab.is_visible("Van {number + 1}") and tab.is_visible("3 of 6 seats taken")
  expect tab.texts(css(".van-card li")) == calls.map(call => {
    errand = if call.errand == :pick_up { "Pick up" } else { "Drop off" }
    "{time_of_day(call.expected)} {errand} promised by {time_of_day(call.promised)}"
  })

  last = calls[calls.size - 1]
  expect has_hue(color_on(tab, last.at), dyes.color_of(last.dye))
  tab.click("Stop following")
  expect not tab.is_visible("Van {number + 1}")
}

fn open_paused_map() -> BrowserTab {
  tab = open_map()
  tab.click("Pause")
  wait(frame)
  tab
}

fn hood_of(world: World, van: Size) -> Vec2 {
  pose = world.bodies[van].pose_at(world.part)
  pose.at + pose.forward * 30
}

test "while paused, new vans appear and can be followed, and go when they're taken off" {
  set_time_limit(720s)
  tab = open_paused_map()
  var world = twin_world()
  world.obey(world.service.scenario, 120, 6)
  starts = world.service.vans[100..].map(van => world.city.corners[van.spot.corner])
  hoods = starts.map(corner => corner + vec2(30, 0))
  before = colors_on(tab, hoods)
  tab.type("Vans", "120")
  skip(tab, 1s)
  expect are_mostly(differences(tab, hoods, before))
  expect tab.texts(css("time")) == ["20:25"]

  tab.click("Follow a van")
  click_on(tab, starts[19])
  wait(frame)
  expect tab.is_visible("Van 120")
    and tab.is_visible("It has no stops, and is waiting for an offer.")

  tab.type("Vans", "30")
  skip(tab, 1s)
  expect not differences(tab, hoods, before).has(true)
  expect tab.count(css(".van-card")) == 0
}

test "while paused, vans that are taken off duty go, unless they have a stop to make" {
  set_time_limit(720s)
  (tab, world) = (open_paused_map(), twin_world())
  hoods = List.filled_by(30, van => hood_of(world, van))
  before = colors_on(tab, hoods)
  tab.type("Vans", "1")
  skip(tab, 1s)
  should_go = List.filled_by(30, van => van > 0 and world.service.vans[van].stops.is_empty())
  expect should_go.has(true) and differences(tab, hoods, before) == should_go
}

test "crowds that are sent while paused are marked, until play lets them ask" {
  set_time_limit(720s)
  tab = open_paused_map()
  venues = [cell(17, 1).place(), cell(6, 15).place()]
  (before, figures) = (colors_on(tab, venues), tab.texts(css(".figures dd, time")))
  tab.click("Send a crowd")
  for sent, venue in venues {
    click_on(tab, venue)
    tab.hover("Pause")
    skip(tab, 1s)
    expect differences(tab, venues, before) == [true, sent == 1]
    expect tab.texts(css(".figures dd, time")) == figures
  }

  marked = colors_on(tab, venues)
  tab.click("Normal")
  skip(tab, 4s)  // By now the sparks have burned out.
  expect differences(tab, venues, marked) == [true, true]
}

// The pointer is moved away, so that its preview can't be what's seen.
test "every tool's click shows on a paused map, and leaves the clock and the figures alone" {
  set_time_limit(720s)
  (tab, world) = (open_paused_map(), twin_world())
  figures = tab.texts(css(".figures dd, time"))
  for tool in Tool.all {
    at = match tool {
      :points => cell(12, 2).place()
      :streets => cell(17, 15).place().mix(cell(18, 15).place(), 0.5)
      :follow => world.place_of(10)
      :crowd => District.docks.center.place()
    }

    nearby = List.filled_by(16, step => at + vec2(F32(step) * 4, 0))
    before = colors_on(tab, nearby)
    tab.click(tool.title)
    click_on(tab, at)
    tab.hover("Pause")
    skip(tab, 1s)
    expect (tool, differences(tab, nearby, before).has(true)) == (tool, true)
    expect tab.texts(css(".figures dd, time")) == figures
  }
}

fn settings_of(tab: BrowserTab) -> List<Text> { tab.texts(css(".sliders output, .presets span")) }

test "on a phone, the map and the panel both fit" {
  tab = open_tab("/")
  tab.resize(390, 800)
  expect not tab.overflows_horizontally(css("html"))
  expect tab.bounding_box(css("canvas")).height > 400.0
  expect tab.bounding_box(css(".panel")).width == 390.0
}

// ## The floor

test "the floor changes nothing in the map's own evening" {
  set_time_limit(720s)
  figures = [0, 80].map(floor => {
    tab = open_map()
    tab.type("Every area gets", "{floor}")
    tab.click("Fast")
    skip(tab, 5s)
    seen = tab.texts(css(".figures dd, time"))
    tab.close()
    seen
  })

  expect figures[0] == figures[1] and figures[0].has("20:30")
}

// ## Who's turned away

test "the help explains the seats, the areas, the floor, the figures and the marks" {
  tab = open_tab("/")
  tab.click("How it works")
  help = tab.texts(css("dialog p")).join(" ")
  for words in [
    "“Seats”", "five-minute walk", "Every area gets", "Riders' report", "Who's turned away",
  ] {
    expect (words, help.contains(words)) == (words, true)
  }
}

test "at 1400 by 850, the opening panel shows whole, down to the map's figures" {
  set_time_limit(720s)
  tab = open_tab("/")
  tab.resize(1400, 850)
  wait(2s)
  (figures, footer) = (tab.bounding_box(css(".figures")), tab.bounding_box(css(".panel footer")))
  expect tab.bounding_box(css(".panel header")).y >= 0.0
  expect figures.y + figures.height <= footer.y and footer.y + footer.height <= 850.0
  expect not tab.overflows_horizontally(css(".panel"))
}

// At 100% the heading and the answers are at their longest.
test "at 1400 by 850, the answers, every slider and How it works show without scrolling" {
  set_time_limit(720s)
  tab = open_tab("/")
  tab.resize(1400, 850)
  for floor in [0, 100] {
    set_floor(tab, floor)
    footer = tab.bounding_box(css(".panel footer"))
    for target in [css(".answer"), css(".sliders")] {
      box = tab.bounding_box(target)
      expect 0.0 <= box.y and box.y + box.height <= footer.y
    }

    expect tab.bounding_box(css(".panel header")).y >= 0.0
    link = tab.bounding_box("How it works")
    expect link.y + link.height <= 850.0
  }
}

// ## The size of the vans

fn save_seats(tab: BrowserTab, seats: Seats) {
  tab.store(:local, "draft", json.encode(Draft { ..Draft.opening(City()), seats }))
}

fn card_heading(tab: BrowserTab) -> List<Text> {
  tab.texts(css(".van-card h2, .van-card header > span"))
}

// The lens takes a while to catch up with the van that it follows.
fn zoom_right_in(tab: BrowserTab) {
  for _ in 0..3 { tab.click("Zoom in") }
  skip(tab, 5s)
}

// How many seats are lighter than the glass, once the lens is right in on this van.
fn seats_on_roof(tab: BrowserTab, van: Pose) -> Int {
  var lens = lens_of(tab)
  lens.drag(lens.window / 2, lens.window / 2, max_zoom)
  lens.look_at(van.at)
  emphasis = clamp(sqrt(lens.meters_per_pixel() / 2.6), 0.6, 1.9)

  // The last look is at the glass, between the back four.
  lightness = List.filled_by(7, seat => {
    (ahead, aside) = (5.5 - F32(seat / 2) * 10.5, F32(seat % 2) * 9.6 - 4.8)
    offset = if seat < 6 { vec2(ahead, aside) } else { vec2(-10.25, 0) }
    pixel = lens.to_pixel(
      van.at + (van.forward * offset.x + van.forward.perpendicular() * offset.y) * emphasis
    )
    color = tab.color_at(css("canvas"), F64(pixel.x), F64(pixel.y))
    Int(color.r) + color.g + color.b
  })

  lightness[..6].count(seat => seat > lightness[6] + 60)
}

test "a followed van grows where it stands, and the evening carries on with larger vans" {
  set_time_limit(720s)
  tab = open_map(saved_seats: 2)
  var world = twin_world(seats: 2)
  van = world.bodies[13].pose_at(world.part)
  tab.click("Pause")
  follow(tab, van.at)
  expect card_heading(tab) == ["Van 14", "2 of 2 seats taken"]
  (stops, figures) = (tab.texts(css(".van-card li")), tab.texts(css(".figures dd, time")))
  zoom_right_in(tab)
  expect seats_on_roof(tab, van) == 2

  tab.type("Seats", "6")
  wait(frame)
  expect card_heading(tab) == ["Van 14", "2 of 6 seats taken"] and seats_on_roof(tab, van) == 6
  expect tab.texts(css(".van-card li")) == stops
  expect tab.texts(css(".figures dd, time")) == figures and figures.has("20:25")

  // The twin says which van will be the first to have three riders, and when.
  world.obey(world.service.scenario, 30, 6)
  tab.set_gpu_drawing(false)
  tab.click("Stop following")
  tab.click("Show all")
  tab.click("Normal")
  while world.service.vans.all(it => it.aboard.size < 3) {
    wait(frame)
    world.advance(seconds_a_frame)
  }

  tab.click("Pause")
  fullest = world.service.vans.find_where(it => it.aboard.size == 3) else panic("one has three")
  follow(tab, world.place_of(fullest))
  expect card_heading(tab) == ["Van {fullest + 1}", "3 of 6 seats taken"]
  expect tab.texts(css("time"))[0] < "20:30"
}

test "a van that's too full for the new size keeps its riders' seats, until they've got out" {
  set_time_limit(720s)
  (tab, world) = (open_paused_map(), twin_world())
  tab.set_gpu_drawing(false)
  number = world.service.vans.find_where(van => van.aboard.size == 3 == van.stops.size)
    else panic("none has just three drop-offs")
  follow(tab, world.place_of(number))
  stops = tab.texts(css(".van-card li"))
  tab.type("Seats", "1")
  wait(frame)
  expect card_heading(tab)[1] == "3 of 3 seats taken" and tab.texts(css(".van-card li")) == stops

  tab.click("Normal")
  while tab.count(css(".van-card li")) > 1 { wait(frame) }
  expect card_heading(tab)[1] == "1 of 1 seat taken"
}

test "a new van has the chosen seats, which Start over resets and Undo restores" {
  set_time_limit(720s)
  tab = open_map(saved_seats: 4)
  var world = twin_world(seats: 4)
  world.obey(world.service.scenario, 31, 4)
  van = world.bodies[30].pose
  tab.click("Pause")
  tab.type("Vans", "31")
  wait(frame)
  follow(tab, van.at)
  zoom_right_in(tab)
  expect card_heading(tab) == ["Van 31", "0 of 4 seats taken"] and seats_on_roof(tab, van) == 4

  tab.set_gpu_drawing(false)
  tab.click("Start over")
  wait(2s)
  expect tab.value("Seats") == "6" and fleets(tab) == ["47", "36", "29"]
  tab.click("Undo")
  wait(2s)
  expect tab.value("Seats") == "4" and fleets(tab) == ["47", "36", "30"]
  tab.reload()
  expect tab.value("Seats") == "4"
}

// ## Fingers on the panel

fn open_on_phone() -> BrowserTab {
  tab = open_blank_tab()
  tab.add_touch_screen()
  tab.resize(390, 664)
  tab.visit("/")
  tab
}

fn scroll_to_middle(tab: BrowserTab, slider: Str) {
  (panel, box) = (tab.bounding_box(css(".panel")), tab.bounding_box(slider))
  tab.scroll_by(css(".panel"), 0.0, box.y + box.height / 2.0 - panel.y - panel.height / 2.0)
}

// Where the panel's top has been scrolled to.
fn top_of_panel(tab: BrowserTab) -> F64 { tab.bounding_box(css(".panel header")).y }

test "a swipe up from the track of Requests only scrolls, but a tap or a sideways drag sets it" {
  set_time_limit(720s)
  tab = open_on_phone()
  wait(2s)
  scroll_to_middle(tab, "Requests")
  (x, top) = (300.0 - tab.bounding_box("Requests").x, top_of_panel(tab))
  tab.finger_down("Requests", x, 11.0)
  expect tab.value("Requests") == "450" and fleets(tab) == ["47", "36", "29"]
  tab.finger_move("Requests", x, -89.0)
  tab.finger_up()
  expect top_of_panel(tab) < top - 50.0
  expect tab.value("Requests") == "450" and fleets(tab) == ["47", "36", "29"]
  expect tab.stored(:local, "draft") is none

  scroll_to_middle(tab, "Requests")
  tab.finger_down("Requests", x, 11.0)
  tab.finger_up()
  expect tab.value("Requests") == "750" and saved_plan(tab).requests_per_hour == 750

  tab.finger_down("Requests", x, 11.0)
  tab.finger_move("Requests", tab.bounding_box("Requests").width, 11.0)
  expect tab.value("Requests") == "900" and saved_plan(tab).requests_per_hour == 900
  tab.finger_up()
  expect tab.value("Requests") == "900" and saved_plan(tab).requests_per_hour == 900
}

// Each slider's knob, what the panel says of the plan, and what's saved.
fn all_settings(tab: BrowserTab) -> List<Text> {
  knobs = tab.texts(css(".sliders label span")).map(slider => tab.value(slider))
  knobs + settings_of(tab) + [tab.stored(:local, "draft") else ""]
}

type Drift = Int where -10 <= it <= 10
type Lean = Int where 0 <= it <= 59

// The finger lands part of the way `along` a control, and drifts aside and back. It then goes 60
// pixels up or down, leaning toward the middle of the screen by up to 45 degrees, and turns aside.
data Swipe { along: Percent, drift: Drift = 0, lean: Lean = 0, is_upward: Bool = true }

fn expect_only_to_scroll(tab: BrowserTab, control: BoundingBox, swipe: Swipe) {
  (before, panel) = (all_settings(tab), css(".panel"))
  window = tab.bounding_box(panel)
  (x, y) = (control.x + control.width * F64(swipe.along) / 100.0, window.height / 2.0)
  tab.scroll_by(panel, 0.0, control.y + control.height / 2.0 - window.y - y)
  top = top_of_panel(tab)
  lean = F64(if x < window.width / 2.0 { swipe.lean } else { -swipe.lean })
  end = if swipe.is_upward { y - 60.0 } else { y + 60.0 }
  always(
    () => all_settings(tab) == before,
    () => {
      tab.finger_down(panel, x, y)
      tab.finger_move(panel, x + F64(swipe.drift), y)
      tab.finger_move(panel, x, y)
      tab.finger_move(panel, x + lean, end)
      tab.finger_move(panel, x + lean * 3.0, end)
      tab.finger_up()
    },
  )

  expect top_of_panel(tab) != top and all_settings(tab) == before
}

// It picks from whatever controls the panel has, so this covers any that are added.
test "no swipe that scrolls the panel changes anything, even for a moment" (
  pick: u8,
  swipe: Swipe,
) {
  set_time_limit(720s)
  tab = open_on_phone()
  controls = tab.bounding_boxes(css(".sliders :is(input, button, output)"))
  expect_only_to_scroll(tab, controls[Int(pick) % controls.size], swipe)
}

test "every slider can be scrolled past, from its track or from the edge of its knob" {
  set_time_limit(720s)
  tab = open_on_phone()
  knobs = [29, 98, 52, 80, 49, 4]
  for number, knob in knobs {
    for along in [knob, 65] {
      expect_only_to_scroll(tab, tab.bounding_boxes(css(".sliders input"))[number], Swipe { along })
    }
  }
}

test "a second finger that lands on a slider while the panel scrolls changes nothing" {
  tab = open_on_phone()
  scroll_to_middle(tab, "Requests")
  before = all_settings(tab)
  tab.finger_down(css(".panel"), 8.0, 140.0)
  tab.finger_move(css(".panel"), 8.0, 100.0)
  tab.finger_down("Requests", 280.0, 11.0, finger: 2)
  expect all_settings(tab) == before
  tab.finger_up(finger: 2)
  tab.finger_up()
  expect all_settings(tab) == before
}

test "a finger sets each slider as a mouse does, by a tap or a sideways drag" {
  set_time_limit(720s)
  tab = open_on_phone()
  for slider in tab.texts(css(".sliders label span")) {
    scroll_to_middle(tab, slider)
    width = tab.bounding_box(slider).width
    tab.point_at(slider, width * 0.3, 11.0)
    tab.pointer_down()
    pressed = all_settings(tab)
    tab.point_at(slider, width * 0.9, 20.0)
    tab.pointer_up()
    dragged = all_settings(tab)
    expect dragged != pressed

    tab.finger_down(slider, width * 0.3, 11.0)
    tab.finger_up()
    expect all_settings(tab) == pressed
    tab.finger_down(slider, width * 0.3, 11.0)
    tab.finger_move(slider, width * 0.9, 20.0)
    tab.finger_up()
    expect all_settings(tab) == dragged
  }
}

test "the keys and the mouse still work a slider once a finger has scrolled from it" {
  tab = open_on_phone()
  scroll_to_middle(tab, "Requests")
  tab.finger_down("Requests", 280.0, 11.0)
  tab.finger_move("Requests", 280.0, -30.0)
  if each(true, false) { tab.finger_up() } else { tab.cancel_touch() }
  tab.press_in("Requests", "right")
  expect saved_plan(tab).requests_per_hour == 500
  tab.point_at("Requests", 280.0, 11.0)
  tab.pointer_down()
  tab.pointer_up()
  expect saved_plan(tab).requests_per_hour == 750
}

test "a knob still follows the plan once a finger has tapped it or scrolled from it" {
  tab = open_on_phone()
  tab.type("Requests", "600")
  scroll_to_middle(tab, "Requests")
  tab.finger_down("Requests", 280.0, 11.0)
  tab.finger_move("Requests", 280.0, each(11.0, -30.0))
  tab.finger_up()
  tab.store(:local, "draft", json.encode(Draft.opening(City())))
  expect tab.value("Requests") == "450"
}

// ## The map's controls in a small window

fn open_paused_on(has_touch: Bool) -> BrowserTab {
  tab = open_blank_tab()
  if has_touch { tab.add_touch_screen() }
  tab.add_gpu()
  tab.set_frame_rate(4)
  tab.set_gpu_drawing(false)
  tab.visit("/")
  wait(frame * 2 + 50ms)
  tab.click("Pause")
  tab
}

fn press_on(tab: BrowserTab, control: Str, has_touch: Bool) {
  if has_touch { tab.tap(control) } else { tab.click(control) }
}

// In Chromium, a press fails the test if it would land on something else.
fn expect_own_presses(tab: BrowserTab, has_touch: Bool) {
  clock = tab.bounding_box(css("time"))
  expect tab.texts(css("time")) == ["20:25"]
  for x in [1.0, clock.width - 1.0] { tab.point_at(css("time"), x, clock.height / 2.0) }

  was_on = tab.is_checked(switch)
  for button in ["Slow", "Normal", "Fast", "Pause"] + Tool.all.map(tool => tool.title) {
    press_on(tab, button, has_touch)
    expect tab.attribute(button, "aria-pressed") == "true"
    expect tab.is_checked(switch) == was_on and tab.is_disabled("Show all")
  }

  for button in ["Zoom in", "Zoom out", "Zoom in", "Show all"] {
    press_on(tab, button, has_touch)
    expect tab.is_disabled("Show all") == (button != "Zoom in")
  }

  for is_on in [not was_on, was_on] {
    press_on(tab, switch, has_touch)
    expect tab.is_checked(switch) == is_on
  }
}

test "on a phone, each of the map's controls takes its own press, with a van's card open or not" {
  set_time_limit(720s)
  has_touch = each(true, false)
  (tab, van) = (open_paused_on(has_touch), twin_world().place_of(17))
  for (width, height) in [
    (320, 568), (360, 640), (375, 667), (390, 664), (568, 320), (640, 360), (667, 375),
  ] {
    tab.resize(width, height)
    wait(frame)
    expect_own_presses(tab, has_touch)
    press_on(tab, switch, has_touch)
    follow(tab, van)
    expect tab.is_visible("Van 18") and tab.is_visible(css(".key"))
    expect_own_presses(tab, has_touch)
    press_on(tab, "Stop following", has_touch)
    expect not tab.is_visible("Van 18")
    press_on(tab, switch, has_touch)
  }
}

fn is_inside(box: BoundingBox, outer: BoundingBox) -> Bool {
  outer.x <= box.x
    and box.x + box.width <= outer.x + outer.width
    and outer.y <= box.y
    and box.y + box.height <= outer.y + outer.height
}

// These are each side of where the layout changes, and then sizes at random.
fn window_sizes() -> List<(Int, Int)> {
  var draws = random.new(1)
  widths = [320, 400, 401, 568, 656, 736, 737, 848, 849, 960, 961, 1136, 1137, 1400]
  edges =
    widths.flat_map(width => [320, 480, 481, 568, width, width - 1].map(height => (width, height)))
  drawn = List.filled_by(40, _ => (320 + draws.below(900), 320 + draws.below(600)))
  (edges + drawn).filter(((width, height)) => max(width, height) >= 568)
}

// It finds whatever controls the map has, so it covers any that are added.
fn expect_nothing_covered(tab: BrowserTab, size: (Int, Int), has_card: Bool) {
  map = tab.bounding_box(css(".map"))
  controls = tab.bounding_boxes(css(".map :is(time, button, label):not(.van-card *)"))
  boxes = controls + tab.bounding_boxes(css(".key, .van-card, .toolbar p"))
  for number, box in boxes {
    expect (size, box, boxes[..number].filter(other => other.overlaps(box))) == (size, box, [])
  }

  notices = tab.bounding_box(css(".toasts"))
  pressed = tab.bounding_boxes(css(".map :is(time, button, label)"))
  expect (size, pressed.filter(box => box.overlaps(notices) or not is_inside(box, map)))
    == (size, [])
  expect (size, tab.overflows_horizontally(css("html, .panel, .sliders, .playback, .map label")))
    == (size, false)
  if has_card {
    card = tab.bounding_box(css(".van-card"))
    expect (size, is_inside(tab.bounding_box("Stop following"), card)) == (size, true)
  }
}

// The longest hint, the keyboard's hint and two Undos all show too.
fn expect_room_at_every_size(has_touch: Bool, has_card: Bool) {
  tab = open_paused_on(has_touch)
  for sweep in ["Clear", "Start over"] { tab.click(sweep) }
  if has_card { follow(tab, twin_world().place_of(17)) }
  tab.click("Close streets")
  tab_to_map(tab)
  expect tab.count(css(".toast")) == 2 and tab.is_visible("Van 18") == has_card
  for size in window_sizes() {
    tab.resize(size.0, size.1)
    expect_nothing_covered(tab, size, has_card)
    tab.press("t")
    expect_nothing_covered(tab, size, has_card)
  }
}

test "on a touch screen of any size, nothing that lies over the map covers anything else" {
  set_time_limit(720s)
  expect_room_at_every_size(true, each(true, false))
}

test "in a window of any size, nothing that lies over the map covers anything else" {
  set_time_limit(720s)
  expect_room_at_every_size(false, each(true, false))
}

test "in a window that's too small for both, the panel doesn't give way altogether" {
  tab = open_tab("/")
  tab.resize(320, 256)
  expect tab.bounding_box(css(".panel")).width == 240.0
}

test "at 1400 by 850, the map's controls are in their corners, and the tools in the middle" {
  tab = open_tab("/")
  tab.resize(1400, 850)
  [speeds, label, tools, zoom] = tab.bounding_boxes(
    css(".playback, .turned-away label, .toolbar .glass, .zoomable-buttons")
  ) else panic("there are four groups")
  expect (label.x, label.y, speeds.x + speeds.width, speeds.y) == (348.0, 12.0, 1388.0, 12.0)
  expect ((tools.x + tools.width / 2.0).round(), tools.y + tools.height) == (868.0, 838.0)
  expect (zoom.x, zoom.y) == (1288.0, 810.0)
}
