fn routes_without(city: City, closed: [Size]) -> Routes? {
  Routes.avoiding(closed, city.corners.size, city.driving_links())
}

fn bridges(city: City) -> List<Size> {
  var found = List<Size>()
  for number, street in city.streets {
    middle = city.corners[street.a].mix(city.corners[street.b], 0.5)
    if island.inland(middle) < 0 { found.push(number) }
  }

  found
}

test "every corner is on dry land, and can be reached" {
  city = City()
  expect city.corners.size > 250
  expect city.corners.all(at => island.inland(at) > 0)
  expect routes_without(city, []) is not none
}

test "there are three bridges, and any two of them can be closed, but not all" {
  city = City()
  [north, middle, south] = bridges(city) else panic("there are {bridges(city).size} bridges")
  expect routes_without(city, [north, middle]) is not none
  expect routes_without(city, [middle, south]) is not none
  expect routes_without(city, [north, south]) is not none
  expect routes_without(city, [north, middle, south]) is none
}

test "a closed street is never on a route" (number: u8) {
  city = City()
  street = city.streets[number]
  routes = routes_without(city, [number]) else return
  expect routes.path(street.a, street.b).size > 2
}

test "the nearest corner and street are found from a little way off" {
  city = City()
  street = city.streets[100]
  (a, b) = (city.corners[street.a], city.corners[street.b])
  expect city.nearest_corner(a.mix(b, 0.3)) == street.a
  expect city.nearest_street(a.mix(b, 0.5) + shading.vec2(8, 8)) == 100
}

test "each street takes its length at its own speed, to the nearest second" {
  city = City()
  (links, on_foot) = (city.driving_links(), city.walking_routes().links)
  for number, street in city.streets {
    meters = (city.corners[street.a] - city.corners[street.b]).length()
    speed: F32 = if street.road == :avenue { 9 } else { 3.6 }
    expect (F32(links[number].seconds) - meters / speed).abs() <= 0.5
    expect (F32(on_foot[number].seconds) - meters / 1.4).abs() <= 0.5
  }
}

// Otherwise a van could pass a barrier by the closed street's twin.
test "no two streets join the same corners" {
  city = City()
  for number, street in city.streets { expect city.street_between(street.b, street.a) == number }
}
