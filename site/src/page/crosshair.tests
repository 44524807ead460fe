import ../city/city { City }

test "the crosshair can single out every corner and every street" {
  city = City()
  var corners = Set<Int>(), streets = Set<Int>()
  for across in -45..=45 {
    for down in -35..=35 {
      at = stepped(Vec2.zero(), vec2(F32(across), F32(down)))
      (corner, street) = (city.nearest_corner(at), city.nearest_street(at))
      if (city.corners[corner] - at).length() < 50 { _ = corners.add(corner) }
      if city.distance_to(city.streets[street], at) < 50 { _ = streets.add(street) }
    }
  }

  expect (corners.size, streets.size) == (city.corners.size, city.streets.size)
}

test "the crosshair stays on the map" {
  expect stepped(Vec2.zero(), vec2(500, -500)) == vec2(1640, -1240)
}
