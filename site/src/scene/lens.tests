test "zooming keeps the place under the pointer where it is" {
  var lens = Lens()
  pointer = vec2(600, 200)
  held = lens.to_map(pointer)
  lens.drag(pointer, pointer, 3)
  expect lens.zoom == 3
  expect (lens.to_pixel(held) - pointer).length() < 0.01
}

test "the island can't be dragged out of sight, and is centered again once it all shows" {
  var lens = Lens()
  lens.drag(vec2(0, 0), vec2(90_000, 90_000), 100)
  expect lens.zoom == max_zoom and lens.center.length() < island.size.length() / 2
  lens.drag(vec2(0, 0), vec2(0, 0), 0)
  expect lens.center.length() == 0
}
