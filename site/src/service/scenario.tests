import ../rules/fixtures { ring_road }

fn on_the_ring() -> Scenario {
  ring = Frozen.of(ring_road())
  Scenario { walks: ring, routes: ring, streets: Frozen.of(ring.value.links) }
}

test "a promise is five minutes' wait, and the direct ride with its detour" {
  journey = on_the_ring().journey(7, Request { from: 1, to: 5 }, 1000)
  expect journey.trip
    == Trip { rider: 7, from: 1, to: 5, ready_at: 1000, board_by: 1300, arrive_by: 1945 }
}

test "with meeting points, the trip runs between them and starts after the walk" {
  scenario = Scenario { ..on_the_ring(), points: [2, 4], detour_percent: 0 }
  journey = scenario.journey(7, Request { from: 1, to: 5 }, 1000)
  expect journey.trip
    == Trip { rider: 7, from: 2, to: 4, ready_at: 1100, board_by: 1400, arrive_by: 1630 }
}

test "a street can be closed and opened, but the last way to a corner can't be closed" {
  city = City()
  var scenario = Scenario(city)
  exits: List<Size> = List
    .filled_by(city.streets.size, number => Size(number))
    .filter(number => city.streets[number].a == 0 or city.streets[number].b == 0)
  for street in exits[1..] { expect scenario.toggle_street(street) }
  expect not scenario.toggle_street(exits[0])
  expect scenario.closed.size == exits.size - 1

  for street in exits[1..] { expect scenario.toggle_street(street) }
  expect scenario.closed.is_empty()
}
