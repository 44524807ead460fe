// Where the panel and the map's controls go, in windows of every size.
import random
import test_tabs { BoundingBox, BrowserTab, css, wait }
import ../page/tools { Tool }
import ./helpers/edits { set_floor }
import ./helpers/on_map { follow, tab_to_map }
import ./helpers/reading { switch }
import ./helpers/setup { frame, open_page, twin_world }

with test_tabs

// ## In a large window

test "at 1400 by 850, the opening panel shows whole, down to the map's figures" {
  set_time_limit(720s)
  tab = open_page(window: (1400, 850))
  wait(2s)
  (figures, footer) = (tab.bounding_box(css(".figures")), tab.bounding_box(css(".panel footer")))
  expect tab.bounding_box(css(".panel header")).y >= 0.0
  expect figures.y + figures.height <= footer.y and footer.y + footer.height <= 850.0
  expect not tab.overflows_horizontally(css(".panel"))
}

// At 100% the heading and the answers are at their longest.
test "at 1400 by 850, the answers, every slider and How it works show without scrolling" {
  set_time_limit(720s)
  tab = open_page(window: (1400, 850))
  for floor in [0, 100] {
    set_floor(tab, floor)
    footer = tab.bounding_box(css(".panel footer"))
    for target in [css(".answer"), css(".sliders")] {
      box = tab.bounding_box(target)
      expect 0.0 <= box.y and box.y + box.height <= footer.y
    }

    expect tab.bounding_box(css(".panel header")).y >= 0.0
    link = tab.bounding_box("How it works")
    expect link.y + link.height <= 850.0
  }
}

test "at 1400 by 850, the map's controls are in their corners, and the tools in the middle" {
  tab = open_page(window: (1400, 850))
  [speeds, label, tools, zoom] = tab.bounding_boxes(
    css(".playback, .turned-away label, .toolbar .glass, .zoomable-buttons")
  ) else panic("there are four groups")
  expect (label.x, label.y, speeds.x + speeds.width, speeds.y) == (348.0, 12.0, 1388.0, 12.0)
  expect ((tools.x + tools.width / 2.0).round(), tools.y + tools.height) == (868.0, 838.0)
  expect (zoom.x, zoom.y) == (1288.0, 810.0)
}

// ## On a phone

test "on a phone, the map and the panel both fit" {
  tab = open_page(window: (390, 800))
  expect not tab.overflows_horizontally(css("html"))
  expect tab.bounding_box(css("canvas")).height > 400.0
  expect tab.bounding_box(css(".panel")).width == 390.0
}

test "in a window that's too small for both, the panel doesn't give way altogether" {
  tab = open_page(window: (320, 256))
  expect tab.bounding_box(css(".panel")).width == 240.0
}

fn press_on(tab: BrowserTab, control: Str, has_touch: Bool) {
  if has_touch { tab.tap(control) } else { tab.click(control) }
}

// In Chromium, a press fails the test if it would land on something else.
fn expect_own_presses(tab: BrowserTab, has_touch: Bool) {
  clock = tab.bounding_box(css("time"))
  expect tab.texts(css("time")) == ["20:25"]
  for x in [1.0, clock.width - 1.0] { tab.point_at(css("time"), x, clock.height / 2.0) }

  was_on = tab.is_checked(switch)
  for button in ["Slow", "Normal", "Fast", "Pause"] + Tool.all.map(tool => tool.title) {
    press_on(tab, button, has_touch)
    expect tab.attribute(button, "aria-pressed") == "true"
    expect tab.is_checked(switch) == was_on and tab.is_disabled("Show all")
  }

  for button in ["Zoom in", "Zoom out", "Zoom in", "Show all"] {
    press_on(tab, button, has_touch)
    expect tab.is_disabled("Show all") == (button != "Zoom in")
  }

  for is_on in [not was_on, was_on] {
    press_on(tab, switch, has_touch)
    expect tab.is_checked(switch) == is_on
  }
}

test "on a phone, each of the map's controls takes its own press, with a van's card open or not" {
  set_time_limit(720s)
  has_touch = each(true, false)
  tab = open_page(gpu: :not_drawing, is_paused: true, has_touch: has_touch)
  van = twin_world().place_of(17)
  for (width, height) in [
    (320, 568), (360, 640), (375, 667), (390, 664), (568, 320), (640, 360), (667, 375),
  ] {
    tab.resize(width, height)
    wait(frame)
    expect_own_presses(tab, has_touch)
    press_on(tab, switch, has_touch)
    follow(tab, van)
    expect tab.is_visible("Van 18") and tab.is_visible(css(".key"))
    expect_own_presses(tab, has_touch)
    press_on(tab, "Stop following", has_touch)
    expect not tab.is_visible("Van 18")
    press_on(tab, switch, has_touch)
  }
}

// ## In any window

fn is_inside(box: BoundingBox, outer: BoundingBox) -> Bool {
  outer.x <= box.x
    and box.x + box.width <= outer.x + outer.width
    and outer.y <= box.y
    and box.y + box.height <= outer.y + outer.height
}

// These are each side of where the layout changes, and then sizes at random.
fn window_sizes() -> List<(Int, Int)> {
  var draws = random.new(1)
  widths = [320, 400, 401, 568, 656, 736, 737, 848, 849, 960, 961, 1136, 1137, 1400]
  edges =
    widths.flat_map(width => [320, 480, 481, 568, width, width - 1].map(height => (width, height)))
  drawn = List.filled_by(40, _ => (320 + draws.below(900), 320 + draws.below(600)))
  (edges + drawn).filter(((width, height)) => max(width, height) >= 568)
}

// It finds whatever controls the map has, so it covers any that are added.
fn expect_nothing_covered(tab: BrowserTab, size: (Int, Int), has_card: Bool) {
  map = tab.bounding_box(css(".map"))
  controls = tab.bounding_boxes(css(".map :is(time, button, label):not(.van-card *)"))
  boxes = controls + tab.bounding_boxes(css(".key, .van-card, .toolbar p"))
  for number, box in boxes {
    expect (size, box, boxes[..number].filter(other => other.overlaps(box))) == (size, box, [])
  }

  notices = tab.bounding_box(css(".toasts"))
  pressed = tab.bounding_boxes(css(".map :is(time, button, label)"))
  expect (size, pressed.filter(box => box.overlaps(notices) or not is_inside(box, map)))
    == (size, [])
  expect (size, tab.overflows_horizontally(css("html, .panel, .sliders, .playback, .map label")))
    == (size, false)
  if has_card {
    card = tab.bounding_box(css(".van-card"))
    expect (size, is_inside(tab.bounding_box("Stop following"), card)) == (size, true)
  }
}

// The longest hint, the keyboard's hint and two Undos all show too.
fn expect_room_at_every_size(has_touch: Bool, has_card: Bool) {
  // In a smaller window, the notices would hide the van that's to be followed.
  tab = open_page(gpu: :not_drawing, is_paused: true, has_touch: has_touch, window: (1280, 800))
  for sweep in ["Clear", "Start over"] { tab.click(sweep) }
  if has_card { follow(tab, twin_world().place_of(17)) }
  tab.click("Close streets")
  tab_to_map(tab)
  expect tab.count(css(".toast")) == 2 and tab.is_visible("Van 18") == has_card
  for size in window_sizes() {
    tab.resize(size.0, size.1)
    expect_nothing_covered(tab, size, has_card)
    tab.press("t")
    expect_nothing_covered(tab, size, has_card)
  }
}

test "on a touch screen of any size, nothing that lies over the map covers anything else" {
  set_time_limit(720s)
  expect_room_at_every_size(true, each(true, false))
}

test "in a window of any size, nothing that lies over the map covers anything else" {
  set_time_limit(720s)
  expect_room_at_every_size(false, each(true, false))
}
