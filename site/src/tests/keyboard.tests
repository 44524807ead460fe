// The shortcuts, and the map without a mouse.
import shading { Vec2 }
import test_tabs { BrowserTab, css }
import ../city/bridges { Bridge }
import ../city/island { cell }
import ../city/layout { District }
import ../page/tools { Tool }
import ../scene/signs
import ./helpers/on_map { are_mostly, color_on, follow, has_hue, tab_to_map }
import ./helpers/setup { open_page, skip, twin_world }

with test_tabs

test "the keys choose a tool, pause, and open the help" {
  tab = open_page()
  tab.press("2")
  expect tab.attribute("Close streets", "aria-pressed") == "true"
  tab.press("p")
  expect tab.attribute("Pause", "aria-pressed") == "true"
  tab.press("p")
  expect tab.attribute("Normal", "aria-pressed") == "true"
  tab.press("?")
  expect tab.count(css("dialog")) == 1
  tab.click("Back to the city")
  expect tab.count(css("dialog")) == 0
}

test "P plays on at Normal whatever the speed was, 4 sends a crowd, and Escape closes a card" {
  set_time_limit(720s)
  tab = open_page(gpu: :not_drawing, is_paused: true)
  follow(tab, twin_world().place_of(17))
  expect tab.is_visible("Van 18")
  tab.press("escape")
  expect tab.count(css(".van-card")) == 0

  tab.click("Fast")
  for _ in 0..2 { tab.press("p") }
  expect tab.attribute("Normal", "aria-pressed") == "true"
  tab.press("4")
  expect tab.attribute("Send a crowd", "aria-pressed") == "true"
}

test "a meeting point can be added and removed without a mouse" {
  tab = open_page()
  tab_to_map(tab)
  for _ in 0..10 { tab.press("right") }
  tab.press("enter")
  expect tab.is_visible("7 meeting points")
  tab.press("space")
  expect tab.is_visible("6 meeting points")
}

// The crosshair starts in the middle of the island, and each arrow moves it 40 meters.
fn steer_to(tab: BrowserTab, at: Vec2) {
  for (meters, less, more) in [(at.x, "left", "right"), (at.y, "up", "down")] {
    for _ in 0..(meters.abs() / 40).round().to_int_clamped(0, 99) {
      tab.press(if meters < 0 { less } else { more })
    }
  }
}

// The match makes a new tool say what it does here too.
test "every tool works from the keyboard, where the crosshair is" {
  set_time_limit(720s)
  tool = each(Tool.all)
  (tab, world) = (open_page(gpu: :drawing, is_paused: true), twin_world())
  tab.set_gpu_drawing(false)
  tab.type("Vans", "1")
  tab_to_map(tab)
  tab.press("{Int(tool) + 1}")
  (corner, bridge) = (cell(17, 1).place(), Bridge.middle.at)
  steer_to(tab, match tool {
    :points | :crowd => corner
    :streets => bridge
    :follow => world.place_of(2)
  })

  tab.press("enter")
  tab.press("p")
  tab.focus("Vans")  // This takes the preview away.
  skip(tab, 2500ms)
  match tool {
    :points => expect has_hue(color_on(tab, corner), signs.mint)
    :streets => {
      tab.click("Fast")
      skip(tab, 25s)  // Until then, ropes hide the paint.
      expect color_on(tab, bridge).r > 110 and color_on(tab, bridge).g < 70
    }
    :follow => expect tab.is_visible("Van 3")
    :crowd => {
      doors = world.city.corners.filter(door => (door - corner).length() < 200)
      expect are_mostly(doors.map(door => has_hue(color_on(tab, door), signs.warning_red)))
    }
  }
}

test "the keyboard brings any part of a zoomed map into view" {
  set_time_limit(720s)
  tab = open_page(gpu: :not_drawing)
  for _ in 0..2 { tab.press_in("Zoom in", "enter") }
  tab_to_map(tab)
  steer_to(tab, District.docks.center.place())
  canvas = tab.bounding_box(css("canvas"))
  for target in [css(".district", text: "Docks"), css(".crosshair")] {
    box = tab.bounding_box(target)
    expect canvas.x < box.x and box.x + box.width < canvas.x + canvas.width
    expect canvas.y < box.y and box.y + box.height < canvas.y + canvas.height
  }
}
