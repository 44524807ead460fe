import json
import random
import shading { Vec2, vec2 }
import test_tabs { BoundingBox, BrowserTab, css, open_blank_tab, open_tab, wait }
import ./city/city { City }
import ./city/island { cell }
import ./city/layout { District }
import ./page/draft { Draft }
import ./page/tools { Tool }
import ./service/scenario { Percent }
import ./service/service { Seats }
import ./tests/helpers/edits { set_floor }
import ./tests/helpers/on_map { click_on, follow, lens_of, tab_to_map }
import ./tests/helpers/reading { fleets, saved_plan, switch }
import ./tests/helpers/setup { frame, twin_world }

with test_tabs

fn open_map(saved_seats: Seats? = none) -> BrowserTab {
  tab = open_blank_tab()
  if saved_seats is some(seats) { save_seats(tab, seats) }
  tab.add_gpu()
  tab.resize(1140, 600)
  tab.set_frame_rate(4)
  tab.visit("/")
  wait(frame * 2 + 50ms)
  tab
}

test "each slider says where it stands" {
  tab = open_tab("/")
  expect tab.texts(css("output")) == ["30", "6", "50%", "4 min", "450 an hour", "0%"]
  tab.type("Vans", "12")
  tab.type("Seats", "3")
  tab.type("Allowed detour", "80")
  tab.type("Longest walk", "2")
  tab.type("Requests", "700")
  tab.type("Every area gets", "85")
  expect tab.texts(css("output")) == ["12", "3", "80%", "2 min", "700 an hour", "85%"]
  expect ["min", "max", "step"].map(name => tab.attribute("Every area gets", name) else "")
    == ["0", "100", "5"]
  expect ["min", "max", "step"].map(name => tab.attribute("Seats", name) else "") == ["1", "6", "1"]
}

fn put_finger(tab: BrowserTab, finger: Int, pixel: Vec2) {
  tab.finger_down(css("canvas"), F64(pixel.x), F64(pixel.y), finger: finger)
}

fn slide_finger(tab: BrowserTab, finger: Int, pixel: Vec2) {
  tab.finger_move(css("canvas"), F64(pixel.x), F64(pixel.y), finger: finger)
}

// A click removes a meeting point if there's one there, and otherwise adds one.
fn has_point_at(tab: BrowserTab, at: Vec2) -> Bool {
  if not tab.is_disabled("Show all") { tab.click("Show all") }
  click_on(tab, at)
  was_there = tab.is_visible("5 meeting points")
  click_on(tab, at)
  was_there
}

test "a pinch that begins on a meeting point doesn't throw it to the other finger" {
  set_time_limit(720s)
  tab = open_map()
  tab.set_gpu_drawing(false)
  docks = District.docks.center.place()
  elsewhere = lens_of(tab).to_pixel(cell(12, 2).place())
  put_finger(tab, 1, elsewhere)
  put_finger(tab, 2, lens_of(tab).to_pixel(docks))
  slide_finger(tab, 1, elsewhere - vec2(20, 0))
  tab.finger_up(finger: 2)
  slide_finger(tab, 1, elsewhere - vec2(24, 0))
  tab.finger_up(finger: 1)
  expect has_point_at(tab, docks)
}

// Fingers never land or lift at quite the same time, so either may slide while it's alone.
test "no gesture with two fingers changes a meeting point" {
  set_time_limit(720s)
  tab = open_map()
  tab.click("Pause")
  tab.set_gpu_drawing(false)
  station = District.station.center.place()
  (on_point, off_point) =
    (lens_of(tab).to_pixel(station), lens_of(tab).to_pixel(cell(12, 2).place()))
  for starts in [[on_point, off_point], [off_point, on_point]] {
    for head_start in [vec2(0, 0), vec2(35, 0)] {
      for last in [1, 2] {
        put_finger(tab, 1, starts[0])
        slide_finger(tab, 1, starts[0] + head_start)
        put_finger(tab, 2, starts[1])
        slide_finger(tab, 2, starts[1] + vec2(0, 40))
        tab.finger_up(finger: 3 - last)
        slide_finger(tab, last, starts[last - 1] + vec2(70, 70))
        tab.finger_up(finger: last)
        expect tab.is_visible("6 meeting points") and has_point_at(tab, station)
      }
    }
  }
}

test "one finger drags a meeting point" {
  set_time_limit(720s)
  tab = open_map()
  tab.set_gpu_drawing(false)
  (docks, goal) = (District.docks.center.place(), cell(12, 2).place())
  put_finger(tab, 1, lens_of(tab).to_pixel(docks))
  slide_finger(tab, 1, lens_of(tab).to_pixel(goal))
  tab.finger_up()
  expect has_point_at(tab, goal) and not has_point_at(tab, docks)
}

test "the panel and the help say that the answer is for five evenings together" {
  tab = open_tab("/")
  expect tab.is_visible("Fewest vans that serve 90% of requests over five evenings together")
  tab.click("How it works")
  help = tab.texts(css("dialog p")).join(" ")
  expect help.contains(
    "90% of requests over the five evenings together. A single evening may fall short."
  )
}

fn settings_of(tab: BrowserTab) -> List<Text> { tab.texts(css(".sliders output, .presets span")) }

test "on a phone, the map and the panel both fit" {
  tab = open_tab("/")
  tab.resize(390, 800)
  expect not tab.overflows_horizontally(css("html"))
  expect tab.bounding_box(css("canvas")).height > 400.0
  expect tab.bounding_box(css(".panel")).width == 390.0
}

// ## Who's turned away

test "the help explains the seats, the areas, the floor, the figures and the marks" {
  tab = open_tab("/")
  tab.click("How it works")
  help = tab.texts(css("dialog p")).join(" ")
  for words in [
    "“Seats”", "five-minute walk", "Every area gets", "Riders' report", "Who's turned away",
  ] {
    expect (words, help.contains(words)) == (words, true)
  }
}

test "at 1400 by 850, the opening panel shows whole, down to the map's figures" {
  set_time_limit(720s)
  tab = open_tab("/")
  tab.resize(1400, 850)
  wait(2s)
  (figures, footer) = (tab.bounding_box(css(".figures")), tab.bounding_box(css(".panel footer")))
  expect tab.bounding_box(css(".panel header")).y >= 0.0
  expect figures.y + figures.height <= footer.y and footer.y + footer.height <= 850.0
  expect not tab.overflows_horizontally(css(".panel"))
}

// At 100% the heading and the answers are at their longest.
test "at 1400 by 850, the answers, every slider and How it works show without scrolling" {
  set_time_limit(720s)
  tab = open_tab("/")
  tab.resize(1400, 850)
  for floor in [0, 100] {
    set_floor(tab, floor)
    footer = tab.bounding_box(css(".panel footer"))
    for target in [css(".answer"), css(".sliders")] {
      box = tab.bounding_box(target)
      expect 0.0 <= box.y and box.y + box.height <= footer.y
    }

    expect tab.bounding_box(css(".panel header")).y >= 0.0
    link = tab.bounding_box("How it works")
    expect link.y + link.height <= 850.0
  }
}

// ## The size of the vans

fn save_seats(tab: BrowserTab, seats: Seats) {
  tab.store(:local, "draft", json.encode(Draft { ..Draft.opening(City()), seats }))
}

// ## Fingers on the panel

fn open_on_phone() -> BrowserTab {
  tab = open_blank_tab()
  tab.add_touch_screen()
  tab.resize(390, 664)
  tab.visit("/")
  tab
}

fn scroll_to_middle(tab: BrowserTab, slider: Str) {
  (panel, box) = (tab.bounding_box(css(".panel")), tab.bounding_box(slider))
  tab.scroll_by(css(".panel"), 0.0, box.y + box.height / 2.0 - panel.y - panel.height / 2.0)
}

// Where the panel's top has been scrolled to.
fn top_of_panel(tab: BrowserTab) -> F64 { tab.bounding_box(css(".panel header")).y }

test "a swipe up from the track of Requests only scrolls, but a tap or a sideways drag sets it" {
  set_time_limit(720s)
  tab = open_on_phone()
  wait(2s)
  scroll_to_middle(tab, "Requests")
  (x, top) = (300.0 - tab.bounding_box("Requests").x, top_of_panel(tab))
  tab.finger_down("Requests", x, 11.0)
  expect tab.value("Requests") == "450" and fleets(tab) == ["47", "36", "29"]
  tab.finger_move("Requests", x, -89.0)
  tab.finger_up()
  expect top_of_panel(tab) < top - 50.0
  expect tab.value("Requests") == "450" and fleets(tab) == ["47", "36", "29"]
  expect tab.stored(:local, "draft") is none

  scroll_to_middle(tab, "Requests")
  tab.finger_down("Requests", x, 11.0)
  tab.finger_up()
  expect tab.value("Requests") == "750" and saved_plan(tab).requests_per_hour == 750

  tab.finger_down("Requests", x, 11.0)
  tab.finger_move("Requests", tab.bounding_box("Requests").width, 11.0)
  expect tab.value("Requests") == "900" and saved_plan(tab).requests_per_hour == 900
  tab.finger_up()
  expect tab.value("Requests") == "900" and saved_plan(tab).requests_per_hour == 900
}

// Each slider's knob, what the panel says of the plan, and what's saved.
fn all_settings(tab: BrowserTab) -> List<Text> {
  knobs = tab.texts(css(".sliders label span")).map(slider => tab.value(slider))
  knobs + settings_of(tab) + [tab.stored(:local, "draft") else ""]
}

type Drift = Int where -10 <= it <= 10
type Lean = Int where 0 <= it <= 59

// The finger lands part of the way `along` a control, and drifts aside and back. It then goes 60
// pixels up or down, leaning toward the middle of the screen by up to 45 degrees, and turns aside.
data Swipe { along: Percent, drift: Drift = 0, lean: Lean = 0, is_upward: Bool = true }

fn expect_only_to_scroll(tab: BrowserTab, control: BoundingBox, swipe: Swipe) {
  (before, panel) = (all_settings(tab), css(".panel"))
  window = tab.bounding_box(panel)
  (x, y) = (control.x + control.width * F64(swipe.along) / 100.0, window.height / 2.0)
  tab.scroll_by(panel, 0.0, control.y + control.height / 2.0 - window.y - y)
  top = top_of_panel(tab)
  lean = F64(if x < window.width / 2.0 { swipe.lean } else { -swipe.lean })
  end = if swipe.is_upward { y - 60.0 } else { y + 60.0 }
  always(
    () => all_settings(tab) == before,
    () => {
      tab.finger_down(panel, x, y)
      tab.finger_move(panel, x + F64(swipe.drift), y)
      tab.finger_move(panel, x, y)
      tab.finger_move(panel, x + lean, end)
      tab.finger_move(panel, x + lean * 3.0, end)
      tab.finger_up()
    },
  )

  expect top_of_panel(tab) != top and all_settings(tab) == before
}

// It picks from whatever controls the panel has, so this covers any that are added.
test "no swipe that scrolls the panel changes anything, even for a moment" (
  pick: u8,
  swipe: Swipe,
) {
  set_time_limit(720s)
  tab = open_on_phone()
  controls = tab.bounding_boxes(css(".sliders :is(input, button, output)"))
  expect_only_to_scroll(tab, controls[Int(pick) % controls.size], swipe)
}

test "every slider can be scrolled past, from its track or from the edge of its knob" {
  set_time_limit(720s)
  tab = open_on_phone()
  knobs = [29, 98, 52, 80, 49, 4]
  for number, knob in knobs {
    for along in [knob, 65] {
      expect_only_to_scroll(tab, tab.bounding_boxes(css(".sliders input"))[number], Swipe { along })
    }
  }
}

test "a second finger that lands on a slider while the panel scrolls changes nothing" {
  tab = open_on_phone()
  scroll_to_middle(tab, "Requests")
  before = all_settings(tab)
  tab.finger_down(css(".panel"), 8.0, 140.0)
  tab.finger_move(css(".panel"), 8.0, 100.0)
  tab.finger_down("Requests", 280.0, 11.0, finger: 2)
  expect all_settings(tab) == before
  tab.finger_up(finger: 2)
  tab.finger_up()
  expect all_settings(tab) == before
}

test "a finger sets each slider as a mouse does, by a tap or a sideways drag" {
  set_time_limit(720s)
  tab = open_on_phone()
  for slider in tab.texts(css(".sliders label span")) {
    scroll_to_middle(tab, slider)
    width = tab.bounding_box(slider).width
    tab.point_at(slider, width * 0.3, 11.0)
    tab.pointer_down()
    pressed = all_settings(tab)
    tab.point_at(slider, width * 0.9, 20.0)
    tab.pointer_up()
    dragged = all_settings(tab)
    expect dragged != pressed

    tab.finger_down(slider, width * 0.3, 11.0)
    tab.finger_up()
    expect all_settings(tab) == pressed
    tab.finger_down(slider, width * 0.3, 11.0)
    tab.finger_move(slider, width * 0.9, 20.0)
    tab.finger_up()
    expect all_settings(tab) == dragged
  }
}

test "the keys and the mouse still work a slider once a finger has scrolled from it" {
  tab = open_on_phone()
  scroll_to_middle(tab, "Requests")
  tab.finger_down("Requests", 280.0, 11.0)
  tab.finger_move("Requests", 280.0, -30.0)
  if each(true, false) { tab.finger_up() } else { tab.cancel_touch() }
  tab.press_in("Requests", "right")
  expect saved_plan(tab).requests_per_hour == 500
  tab.point_at("Requests", 280.0, 11.0)
  tab.pointer_down()
  tab.pointer_up()
  expect saved_plan(tab).requests_per_hour == 750
}

test "a knob still follows the plan once a finger has tapped it or scrolled from it" {
  tab = open_on_phone()
  tab.type("Requests", "600")
  scroll_to_middle(tab, "Requests")
  tab.finger_down("Requests", 280.0, 11.0)
  tab.finger_move("Requests", 280.0, each(11.0, -30.0))
  tab.finger_up()
  tab.store(:local, "draft", json.encode(Draft.opening(City())))
  expect tab.value("Requests") == "450"
}

// ## The map's controls in a small window

fn open_paused_on(has_touch: Bool) -> BrowserTab {
  tab = open_blank_tab()
  if has_touch { tab.add_touch_screen() }
  tab.add_gpu()
  tab.set_frame_rate(4)
  tab.set_gpu_drawing(false)
  tab.visit("/")
  wait(frame * 2 + 50ms)
  tab.click("Pause")
  tab
}

fn press_on(tab: BrowserTab, control: Str, has_touch: Bool) {
  if has_touch { tab.tap(control) } else { tab.click(control) }
}

// In Chromium, a press fails the test if it would land on something else.
fn expect_own_presses(tab: BrowserTab, has_touch: Bool) {
  clock = tab.bounding_box(css("time"))
  expect tab.texts(css("time")) == ["20:25"]
  for x in [1.0, clock.width - 1.0] { tab.point_at(css("time"), x, clock.height / 2.0) }

  was_on = tab.is_checked(switch)
  for button in ["Slow", "Normal", "Fast", "Pause"] + Tool.all.map(tool => tool.title) {
    press_on(tab, button, has_touch)
    expect tab.attribute(button, "aria-pressed") == "true"
    expect tab.is_checked(switch) == was_on and tab.is_disabled("Show all")
  }

  for button in ["Zoom in", "Zoom out", "Zoom in", "Show all"] {
    press_on(tab, button, has_touch)
    expect tab.is_disabled("Show all") == (button != "Zoom in")
  }

  for is_on in [not was_on, was_on] {
    press_on(tab, switch, has_touch)
    expect tab.is_checked(switch) == is_on
  }
}

test "on a phone, each of the map's controls takes its own press, with a van's card open or not" {
  set_time_limit(720s)
  has_touch = each(true, false)
  (tab, van) = (open_paused_on(has_touch), twin_world().place_of(17))
  for (width, height) in [
    (320, 568), (360, 640), (375, 667), (390, 664), (568, 320), (640, 360), (667, 375),
  ] {
    tab.resize(width, height)
    wait(frame)
    expect_own_presses(tab, has_touch)
    press_on(tab, switch, has_touch)
    follow(tab, van)
    expect tab.is_visible("Van 18") and tab.is_visible(css(".key"))
    expect_own_presses(tab, has_touch)
    press_on(tab, "Stop following", has_touch)
    expect not tab.is_visible("Van 18")
    press_on(tab, switch, has_touch)
  }
}

fn is_inside(box: BoundingBox, outer: BoundingBox) -> Bool {
  outer.x <= box.x
    and box.x + box.width <= outer.x + outer.width
    and outer.y <= box.y
    and box.y + box.height <= outer.y + outer.height
}

// These are each side of where the layout changes, and then sizes at random.
fn window_sizes() -> List<(Int, Int)> {
  var draws = random.new(1)
  widths = [320, 400, 401, 568, 656, 736, 737, 848, 849, 960, 961, 1136, 1137, 1400]
  edges =
    widths.flat_map(width => [320, 480, 481, 568, width, width - 1].map(height => (width, height)))
  drawn = List.filled_by(40, _ => (320 + draws.below(900), 320 + draws.below(600)))
  (edges + drawn).filter(((width, height)) => max(width, height) >= 568)
}

// It finds whatever controls the map has, so it covers any that are added.
fn expect_nothing_covered(tab: BrowserTab, size: (Int, Int), has_card: Bool) {
  map = tab.bounding_box(css(".map"))
  controls = tab.bounding_boxes(css(".map :is(time, button, label):not(.van-card *)"))
  boxes = controls + tab.bounding_boxes(css(".key, .van-card, .toolbar p"))
  for number, box in boxes {
    expect (size, box, boxes[..number].filter(other => other.overlaps(box))) == (size, box, [])
  }

  notices = tab.bounding_box(css(".toasts"))
  pressed = tab.bounding_boxes(css(".map :is(time, button, label)"))
  expect (size, pressed.filter(box => box.overlaps(notices) or not is_inside(box, map)))
    == (size, [])
  expect (size, tab.overflows_horizontally(css("html, .panel, .sliders, .playback, .map label")))
    == (size, false)
  if has_card {
    card = tab.bounding_box(css(".van-card"))
    expect (size, is_inside(tab.bounding_box("Stop following"), card)) == (size, true)
  }
}

// The longest hint, the keyboard's hint and two Undos all show too.
fn expect_room_at_every_size(has_touch: Bool, has_card: Bool) {
  tab = open_paused_on(has_touch)
  for sweep in ["Clear", "Start over"] { tab.click(sweep) }
  if has_card { follow(tab, twin_world().place_of(17)) }
  tab.click("Close streets")
  tab_to_map(tab)
  expect tab.count(css(".toast")) == 2 and tab.is_visible("Van 18") == has_card
  for size in window_sizes() {
    tab.resize(size.0, size.1)
    expect_nothing_covered(tab, size, has_card)
    tab.press("t")
    expect_nothing_covered(tab, size, has_card)
  }
}

test "on a touch screen of any size, nothing that lies over the map covers anything else" {
  set_time_limit(720s)
  expect_room_at_every_size(true, each(true, false))
}

test "in a window of any size, nothing that lies over the map covers anything else" {
  set_time_limit(720s)
  expect_room_at_every_size(false, each(true, false))
}

test "in a window that's too small for both, the panel doesn't give way altogether" {
  tab = open_tab("/")
  tab.resize(320, 256)
  expect tab.bounding_box(css(".panel")).width == 240.0
}

test "at 1400 by 850, the map's controls are in their corners, and the tools in the middle" {
  tab = open_tab("/")
  tab.resize(1400, 850)
  [speeds, label, tools, zoom] = tab.bounding_boxes(
    css(".playback, .turned-away label, .toolbar .glass, .zoomable-buttons")
  ) else panic("there are four groups")
  expect (label.x, label.y, speeds.x + speeds.width, speeds.y) == (348.0, 12.0, 1388.0, 12.0)
  expect ((tools.x + tools.width / 2.0).round(), tools.y + tools.height) == (868.0, 838.0)
  expect (zoom.x, zoom.y) == (1288.0, 810.0)
}
