import shading

fn run(edit service: Service, seconds: Int) -> List<Event> {
  var events = List<Event>()
  for _ in 0..seconds { events.append(service.tick()) }
  events
}

fn busy_service(city: City) -> Service {
  var service = Service(city, Scenario(city), 20)
  _ = run(edit service, 900)
  service
}

fn uses(event: Event, a: Corner, b: Corner) -> Bool {
  event is :drove(_, from, to, _, _) and ((from, to) == (a, b) or (from, to) == (b, a))
}

test "a request is offered to the ten vans that could get there soonest" {
  city = City()
  var service = Service(city, Scenario(city), 20, seats: 99)
  _ = run(edit service, 900)
  soonest = service.vans.map(van => van.time + van.routes.value.seconds(van.spot.corner, 200))
  :offered(_, considered, _) = service.hail(200) else panic("a hail is an offer")
  expect considered.map(number => soonest[number]) == soonest.sorted()[..10]
}

test "a van that's booked up is ranked by where its plan ends" {
  city = City()
  var service = Service(city, Scenario(city), 2, seats: 1)
  here = service.vans[0].spot.corner
  expect service.hail(here) is :offered(_, considered, some(0)) and considered == [0, 1]
  expect service.hail(here) is :offered(_, considered, _) and considered == [1, 0]
}

test "vans that go off duty deliver their riders, and take no more" {
  var service = busy_service(City())
  expect service.vans[5..].any(van => van.aboard.size > 0)
  service.set_fleet_size(5)
  for event in run(edit service, 1800) {
    if event is :offered(_, considered, _) { expect considered.all(number => number < 5) }
  }

  expect service.vans[5..].all(van => van.stops.is_empty() and van.aboard.size == 0)
}

test "a closed bridge is soon unused, and is used again once it's opened" {
  city = City()
  var service = busy_service(city), scenario = copy service.scenario
  bridge = city.nearest_street(shading.vec2(-140, 120))
  (a, b) = (city.streets[bridge].a, city.streets[bridge].b)
  expect run(edit service, 900).any(event => uses(event, a, b))

  expect scenario.toggle_street(city, bridge)
  service.set_scenario(scenario)
  _ = run(edit service, 900)
  expect not run(edit service, 900).any(event => uses(event, a, b))
  expect service.available_from(0).size == 20

  expect scenario.toggle_street(city, bridge)
  service.set_scenario(scenario)
  expect run(edit service, 900).any(event => uses(event, a, b))
}

test "a van that has no need of a street stays on offer when it's closed" {
  city = City()
  var service = Service(city, Scenario(city), 20), scenario = copy service.scenario
  expect scenario.toggle_street(city, 100)
  service.set_scenario(scenario)
  expect service.hail(200) is :offered(_, considered, some(_)) and considered.size == 10
}

test "an idle van goes to where someone was turned away" {
  city = City()
  var scenario = Scenario(city)
  scenario.requests_per_hour = 0
  var service = Service(city, scenario, 1)
  far_corner = city.corners.size - 1
  _ = run(edit service, 1)
  expect service.hail(far_corner) is :offered(_, _, none)
  _ = run(edit service, 900)
  expect service.hail(far_corner) is :offered(_, _, some(0))
}

type AnyCorner = Int where 0 <= it < 300

type Meddling =
  | add_point(AnyCorner)
  | toggle_street(u8)
  | resize(FleetSize)
  | detour(scenario.Percent)

type Meddlings = List<Meddling> where it.size <= 8

fn meddle(edit service: Service, city: City, meddling: Meddling) {
  var changed = copy service.scenario
  match meddling {
    :add_point(corner) => changed.points.push(corner)
    :toggle_street(street) => _ = changed.toggle_street(city, street)
    :resize(size) => service.set_fleet_size(size)
    :detour(percent) => changed.detour_percent = percent
  }

  service.set_scenario(changed)
}

test "whatever the planner does, each rider who's accepted arrives by the time that was promised" (
  meddlings: Meddlings,
) {
  city = City()
  var service = Service(city, Scenario(city), 12), promised = Map<Int, Journey>()
  for minute in 0..50 {
    if meddlings.get(minute / 2) is some(meddling) { meddle(edit service, city, meddling) }
    if minute == 20 { service.scenario.requests_per_hour = 0 }
    for _ in 0..60 {
      for event in service.tick() {
        if event is :offered(journey, _, some(_)) { promised[journey.trip.rider] = journey }
        if event is :served(_, stop) and stop.errand == :drop_off {
          journey = promised.swap_remove(stop.rider) else panic("nobody was promised this")
          expect service.clock <= journey.trip.arrive_by
          expect stop.corner == journey.trip.to
        }
      }
    }
  }

  expect promised.size == 0
}
