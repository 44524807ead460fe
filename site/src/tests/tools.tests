// What a mouse does on the map. phone.tests has the fingers, and keyboard.tests has the keys.
import shading { vec2 }
import test_tabs { css, wait }
import ../city/bridges { Bridge }
import ../city/city { City }
import ../city/island { cell }
import ../city/layout { District }
import ../scene/signs
import ./helpers/on_map { are_mostly, click_on, color_on, has_hue, lens_of, point_to }
import ./helpers/reading { settings_of }
import ./helpers/setup { frame, open_page, skip }

with test_tabs

test "a meeting point can be added, dragged and removed" {
  set_time_limit(720s)
  tab = open_page(gpu: :drawing, is_paused: true)
  (first, second) = (cell(17, 15).place(), cell(12, 2).place())
  click_on(tab, first)
  wait(frame)
  expect has_hue(color_on(tab, first), signs.mint)
  expect tab.is_visible("7 meeting points")

  tab.pointer_down()
  point_to(tab, second)
  tab.pointer_up()
  wait(frame)
  expect has_hue(color_on(tab, second), signs.mint)
  expect not has_hue(color_on(tab, first), signs.mint)
  expect tab.is_visible("7 meeting points")

  click_on(tab, second)
  point_to(tab, first)  // The pointer shows a preview wherever it rests.
  wait(frame)
  expect not has_hue(color_on(tab, second), signs.mint)
  expect tab.is_visible("6 meeting points")
}

test "a meeting point that's dragged onto another stays where it was" {
  set_time_limit(720s)
  tab = open_page(gpu: :not_drawing, is_paused: true)
  (docks, market) = (District.docks.center.place(), District.market.center.place())
  point_to(tab, docks)
  tab.pointer_down()
  point_to(tab, market)
  tab.pointer_up()

  // If both were now at the market, this would remove both.
  click_on(tab, market)
  expect tab.is_visible("5 meeting points")
  click_on(tab, docks)
  expect tab.is_visible("4 meeting points")
}

test "a closed bridge turns red and loses its ropes, and the last one can't be closed" {
  set_time_limit(720s)
  tab = open_page(gpu: :drawing)
  [north, middle, south] = [Bridge.north.at, Bridge.middle.at, Bridge.south.at]
  refusal = "That street has to stay open, or part of the city would be cut off."
  tab.click("Close streets")
  click_on(tab, north)
  click_on(tab, middle)
  expect not tab.is_visible(refusal)
  click_on(tab, south)
  expect tab.is_visible(refusal)

  tab.click("Fast")
  skip(tab, 25s)
  for bridge in [north, middle] {
    color = color_on(tab, bridge)
    expect color.r > 110 and color.g < 70 and color.b < 70
  }
}

test "a crowd that one van can't carry is turned away, and each refusal shows as a red cross" {
  set_time_limit(720s)
  tab = open_page(gpu: :drawing)
  venue = cell(17, 1).place()
  tab.type("Vans", "1")
  tab.click("Send a crowd")
  click_on(tab, venue)
  skip(tab, 2500ms)  // By now the sparks have burned out.
  doors = City().corners.filter(door => (door - venue).length() < 200)
  expect are_mostly(doors.map(door => has_hue(color_on(tab, door), signs.warning_red)))
}

test "a click in the sea changes no meeting point and no street" {
  set_time_limit(720s)
  tab = open_page(gpu: :not_drawing, is_paused: true, window: (1400, 850))
  (before, canvas) = (settings_of(tab), tab.bounding_box(css("canvas")))
  for tool in ["Meeting points", "Close streets"] {
    tab.click(tool)
    tab.point_at(css("canvas"), 380.0 - canvas.x, 800.0 - canvas.y)
    tab.pointer_down()
    tab.pointer_up()
    expect settings_of(tab) == before and tab.count(css(".toast")) == 0
  }
}

test "the map can be zoomed and dragged, and its labels keep to their districts" {
  set_time_limit(720s)
  tab = open_page(gpu: :drawing, is_paused: true)
  docks = District.docks.center.place()
  var lens = lens_of(tab)
  tab.click("Zoom in")
  lens.drag(lens.window / 2, lens.window / 2, 2)
  tab.point_at(css("canvas"), 500.0, 300.0)
  tab.pointer_down()
  tab.point_at(css("canvas"), 300.0, 200.0)
  tab.pointer_up()
  lens.drag(vec2(500, 300), vec2(300, 200), 1)
  wait(frame)

  pin = lens.to_pixel(docks)
  expect has_hue(tab.color_at(css("canvas"), F64(pin.x), F64(pin.y)), signs.mint)
  (label, canvas) =
    (tab.bounding_box(css(".district", text: "Docks")), tab.bounding_box(css("canvas")))
  expect (label.x + label.width / 2.0 - canvas.x - F64(pin.x)).abs() < 2.0
}
