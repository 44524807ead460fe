// The page under a finger. layout.tests has the small windows.
import shading { Vec2, vec2 }
import test_tabs { BoundingBox, BrowserTab, css, wait }
import ../city/island { cell }
import ../city/layout { District }
import ../service/scenario { Percent }
import ./helpers/on_map { click_on, lens_of }
import ./helpers/reading { fleets, saved_plan, settings_of }
import ./helpers/setup { open_page, opening_plan, save_plan }

with test_tabs

const phone = (390, 664)

// ## Fingers on the map

fn put_finger(tab: BrowserTab, finger: Int, pixel: Vec2) {
  tab.finger_down(css("canvas"), F64(pixel.x), F64(pixel.y), finger: finger)
}

fn slide_finger(tab: BrowserTab, finger: Int, pixel: Vec2) {
  tab.finger_move(css("canvas"), F64(pixel.x), F64(pixel.y), finger: finger)
}

// A click removes a meeting point if there's one there, and otherwise adds one.
fn has_point_at(tab: BrowserTab, at: Vec2) -> Bool {
  if not tab.is_disabled("Show all") { tab.click("Show all") }
  click_on(tab, at)
  was_there = tab.is_visible("5 meeting points")
  click_on(tab, at)
  was_there
}

test "one finger drags a meeting point" {
  set_time_limit(720s)
  tab = open_page(gpu: :not_drawing)
  (docks, goal) = (District.docks.center.place(), cell(12, 2).place())
  put_finger(tab, 1, lens_of(tab).to_pixel(docks))
  slide_finger(tab, 1, lens_of(tab).to_pixel(goal))
  tab.finger_up()
  expect has_point_at(tab, goal) and not has_point_at(tab, docks)
}

test "a pinch that begins on a meeting point doesn't throw it to the other finger" {
  set_time_limit(720s)
  tab = open_page(gpu: :not_drawing)
  docks = District.docks.center.place()
  elsewhere = lens_of(tab).to_pixel(cell(12, 2).place())
  put_finger(tab, 1, elsewhere)
  put_finger(tab, 2, lens_of(tab).to_pixel(docks))
  slide_finger(tab, 1, elsewhere - vec2(20, 0))
  tab.finger_up(finger: 2)
  slide_finger(tab, 1, elsewhere - vec2(24, 0))
  tab.finger_up(finger: 1)
  expect has_point_at(tab, docks)
}

// Fingers never land or lift at quite the same time, so either may slide while it's alone.
test "no gesture with two fingers changes a meeting point" {
  set_time_limit(720s)
  tab = open_page(gpu: :not_drawing, is_paused: true)
  station = District.station.center.place()
  (on_point, off_point) =
    (lens_of(tab).to_pixel(station), lens_of(tab).to_pixel(cell(12, 2).place()))
  for starts in [[on_point, off_point], [off_point, on_point]] {
    for head_start in [vec2(0, 0), vec2(35, 0)] {
      for last in [1, 2] {
        put_finger(tab, 1, starts[0])
        slide_finger(tab, 1, starts[0] + head_start)
        put_finger(tab, 2, starts[1])
        slide_finger(tab, 2, starts[1] + vec2(0, 40))
        tab.finger_up(finger: 3 - last)
        slide_finger(tab, last, starts[last - 1] + vec2(70, 70))
        tab.finger_up(finger: last)
        expect tab.is_visible("6 meeting points") and has_point_at(tab, station)
      }
    }
  }
}

// ## Fingers on the panel

fn scroll_to_middle(tab: BrowserTab, slider: Str) {
  (panel, box) = (tab.bounding_box(css(".panel")), tab.bounding_box(slider))
  tab.scroll_by(css(".panel"), 0.0, box.y + box.height / 2.0 - panel.y - panel.height / 2.0)
}

// Where the panel's top has been scrolled to.
fn top_of_panel(tab: BrowserTab) -> F64 { tab.bounding_box(css(".panel header")).y }

test "a swipe up from the track of Requests only scrolls, but a tap or a sideways drag sets it" {
  set_time_limit(720s)
  tab = open_page(has_touch: true, window: phone)
  wait(2s)
  scroll_to_middle(tab, "Requests")
  (x, top) = (300.0 - tab.bounding_box("Requests").x, top_of_panel(tab))
  tab.finger_down("Requests", x, 11.0)
  expect tab.value("Requests") == "450" and fleets(tab) == ["47", "36", "29"]
  tab.finger_move("Requests", x, -89.0)
  tab.finger_up()
  expect top_of_panel(tab) < top - 50.0
  expect tab.value("Requests") == "450" and fleets(tab) == ["47", "36", "29"]
  expect settings_of(tab).saved is none

  scroll_to_middle(tab, "Requests")
  tab.finger_down("Requests", x, 11.0)
  tab.finger_up()
  expect tab.value("Requests") == "750" and saved_plan(tab).requests_per_hour == 750

  tab.finger_down("Requests", x, 11.0)
  tab.finger_move("Requests", tab.bounding_box("Requests").width, 11.0)
  expect tab.value("Requests") == "900" and saved_plan(tab).requests_per_hour == 900
  tab.finger_up()
  expect tab.value("Requests") == "900" and saved_plan(tab).requests_per_hour == 900
}

type Drift = Int where -10 <= it <= 10
type Lean = Int where 0 <= it <= 59

// The finger lands part of the way `along` a control, and drifts aside and back. It then goes 60
// pixels up or down, leaning toward the middle of the screen by up to 45 degrees, and turns aside.
data Swipe { along: Percent, drift: Drift = 0, lean: Lean = 0, is_upward: Bool = true }

fn expect_only_to_scroll(tab: BrowserTab, control: BoundingBox, swipe: Swipe) {
  (before, panel) = (settings_of(tab), css(".panel"))
  window = tab.bounding_box(panel)
  (x, y) = (control.x + control.width * F64(swipe.along) / 100.0, window.height / 2.0)
  tab.scroll_by(panel, 0.0, control.y + control.height / 2.0 - window.y - y)
  top = top_of_panel(tab)
  lean = F64(if x < window.width / 2.0 { swipe.lean } else { -swipe.lean })
  end = if swipe.is_upward { y - 60.0 } else { y + 60.0 }
  always(
    () => settings_of(tab) == before,
    () => {
      tab.finger_down(panel, x, y)
      tab.finger_move(panel, x + F64(swipe.drift), y)
      tab.finger_move(panel, x, y)
      tab.finger_move(panel, x + lean, end)
      tab.finger_move(panel, x + lean * 3.0, end)
      tab.finger_up()
    },
  )

  expect top_of_panel(tab) != top and settings_of(tab) == before
}

// It picks from whatever controls the panel has, so this covers any that are added.
test "no swipe that scrolls the panel changes anything, even for a moment" (
  pick: u8,
  swipe: Swipe,
) {
  set_time_limit(720s)
  tab = open_page(has_touch: true, window: phone)
  controls = tab.bounding_boxes(css(".sliders :is(input, button, output)"))
  expect_only_to_scroll(tab, controls[Int(pick) % controls.size], swipe)
}

test "every slider can be scrolled past, from its track or from the edge of its knob" {
  set_time_limit(720s)
  tab = open_page(has_touch: true, window: phone)
  knobs = [29, 98, 52, 80, 49, 4]
  for number, knob in knobs {
    for along in [knob, 65] {
      expect_only_to_scroll(tab, tab.bounding_boxes(css(".sliders input"))[number], Swipe { along })
    }
  }
}

test "a second finger that lands on a slider while the panel scrolls changes nothing" {
  tab = open_page(has_touch: true, window: phone)
  scroll_to_middle(tab, "Requests")
  before = settings_of(tab)
  tab.finger_down(css(".panel"), 8.0, 140.0)
  tab.finger_move(css(".panel"), 8.0, 100.0)
  tab.finger_down("Requests", 280.0, 11.0, finger: 2)
  expect settings_of(tab) == before
  tab.finger_up(finger: 2)
  tab.finger_up()
  expect settings_of(tab) == before
}

test "a finger sets each slider as a mouse does, by a tap or a sideways drag" {
  set_time_limit(720s)
  tab = open_page(has_touch: true, window: phone)
  for slider in tab.texts(css(".sliders label span")) {
    scroll_to_middle(tab, slider)
    width = tab.bounding_box(slider).width
    tab.point_at(slider, width * 0.3, 11.0)
    tab.pointer_down()
    pressed = settings_of(tab)
    tab.point_at(slider, width * 0.9, 20.0)
    tab.pointer_up()
    dragged = settings_of(tab)
    expect dragged != pressed

    tab.finger_down(slider, width * 0.3, 11.0)
    tab.finger_up()
    expect settings_of(tab) == pressed
    tab.finger_down(slider, width * 0.3, 11.0)
    tab.finger_move(slider, width * 0.9, 20.0)
    tab.finger_up()
    expect settings_of(tab) == dragged
  }
}

test "the keys and the mouse still work a slider once a finger has scrolled from it" {
  tab = open_page(has_touch: true, window: phone)
  scroll_to_middle(tab, "Requests")
  tab.finger_down("Requests", 280.0, 11.0)
  tab.finger_move("Requests", 280.0, -30.0)
  if each(true, false) { tab.finger_up() } else { tab.cancel_touch() }
  tab.press_in("Requests", "right")
  expect saved_plan(tab).requests_per_hour == 500
  tab.point_at("Requests", 280.0, 11.0)
  tab.pointer_down()
  tab.pointer_up()
  expect saved_plan(tab).requests_per_hour == 750
}

test "a knob still follows the plan once a finger has tapped it or scrolled from it" {
  tab = open_page(has_touch: true, window: phone)
  tab.type("Requests", "600")
  scroll_to_middle(tab, "Requests")
  tab.finger_down("Requests", 280.0, 11.0)
  tab.finger_move("Requests", 280.0, each(11.0, -30.0))
  tab.finger_up()
  save_plan(tab, opening_plan())
  expect tab.value("Requests") == "450"
}
