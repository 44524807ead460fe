fn bridges(city: City) -> List<Size> {
  var found = List<Size>()
  for number, street in city.streets {
    middle = city.corners[street.a].mix(city.corners[street.b], 0.5)
    if island.inland(middle) < 0 { found.push(number) }
  }

  found
}

test "every corner is on dry land, and can be reached" {
  city = City()
  expect city.corners.size > 250
  expect city.corners.all(at => island.inland(at) > 0)
  expect city.driving_routes([]) is not none
}

test "there are three bridges, and any two of them can be closed, but not all" {
  city = City()
  [north, middle, south] = bridges(city) else panic("there are {bridges(city).size} bridges")
  expect city.driving_routes([north, middle]) is not none
  expect city.driving_routes([middle, south]) is not none
  expect city.driving_routes([north, south]) is not none
  expect city.driving_routes([north, middle, south]) is none
}

test "a closed street is never on a route" (number: u8) {
  city = City()
  street = city.streets[number]
  routes = city.driving_routes([number]) else return
  expect routes.path(street.a, street.b).size > 2
}

test "the nearest corner and street are found from a little way off" {
  city = City()
  street = city.streets[100]
  (a, b) = (city.corners[street.a], city.corners[street.b])
  expect city.nearest_corner(a.mix(b, 0.3)) == street.a
  expect city.nearest_street(a.mix(b, 0.5) + shading.vec2(8, 8)) == 100
}
