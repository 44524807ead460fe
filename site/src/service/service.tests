import tasks
import ../city/bridges { Bridge }
import ./fixtures { opening_scenario, without_requests }
import ./inspector { Inspector }
import ./meddling { Meddling, Meddlings, RequestsPerHour }
import ./scenario { Percent }

fn run(edit service: Service, seconds: Int) -> List<Event> {
  var events = List<Event>()
  for _ in 0..seconds { events.append(service.tick()) }
  events
}

fn busy_service(city: City) -> Service {
  var service = Service(city, Scenario(city), 20)
  _ = run(edit service, 900)
  service
}

fn uses(event: Event, a: Corner, b: Corner) -> Bool {
  event is :drove(_, from, to, _, _) and ((from, to) == (a, b) or (from, to) == (b, a))
}

test "a request is offered to the ten vans that could get there soonest" {
  city = City()
  var service = Service(city, Scenario(city), 20, seats: 99)
  _ = run(edit service, 900)
  soonest = service.vans.map(van => van.time + van.routes.value.seconds(van.spot.corner, 200))
  :offered(_, considered, _) = service.hail(200) else panic("a hail is an offer")
  expect considered.map(number => soonest[number]) == soonest.sorted()[..10]
}

test "a van that's booked up is ranked by where its plan ends" {
  city = City()
  var service = Service(city, Scenario(city), 2, seats: 1)
  here = service.vans[0].spot.corner
  expect service.hail(here) is :offered(_, considered, some(0)) and considered == [0, 1]
  expect service.hail(here) is :offered(_, considered, _) and considered == [1, 0]
}

test "vans that go off duty deliver their riders, and take no more" {
  var service = busy_service(City())
  expect service.vans[5..].any(van => van.aboard.size > 0)
  service.set_fleet_size(5)
  for event in run(edit service, 1800) {
    if event is :offered(_, considered, _) { expect considered.all(number => number < 5) }
  }

  expect service.vans[5..].all(van => van.stops.is_empty() and van.aboard.size == 0)
}

test "vans that are made larger change at once, on duty or off, and so do new ones" {
  city = City()
  var service = Service(city, Scenario(city), 20, seats: 2)
  _ = run(edit service, 900)
  plans = service.vans.map(van => (van.spot, van.time, van.stops))
  service.set_fleet_size(5)
  service.set_seats(4)
  expect service.vans.map(van => (van.spot, van.time, van.stops)) == plans
  service.set_fleet_size(25)
  expect service.vans.map(van => van.seats) == List.filled(25, 4)
}

test "a van that's too full for a smaller size is offered nobody until the second that it fits" {
  var service = busy_service(City())
  plans = service.vans.map(van => van.stops)
  service.set_seats(2)
  expect service.vans.map(van => van.stops) == plans
  expect 0 < service.vans.count(van => van.seats > 2) < 20
  for _ in 0..1800 {
    for number, van in service.vans {
      var load = van.aboard.size, fullest = load
      for stop in van.stops {
        load += if stop.errand == :pick_up { 1 } else { -1 }
        fullest = max(fullest, load)
      }

      expect van.seats == max(fullest, 2)
      expect service.available_from(0).has(number) == (fullest <= 2)
    }

    _ = service.tick()
  }

  expect service.vans.all(van => van.seats == 2)
}

test "a closed bridge is soon unused, and is used again once it's opened" {
  city = City()
  var service = busy_service(city), scenario = copy service.scenario
  bridge = Bridge.middle.street
  (a, b) = (city.streets[bridge].a, city.streets[bridge].b)
  expect run(edit service, 900).any(event => uses(event, a, b))

  expect scenario.toggle_street(bridge)
  service.set_scenario(scenario)
  _ = run(edit service, 900)
  expect not run(edit service, 900).any(event => uses(event, a, b))
  expect service.available_from(0).size == 20

  expect scenario.toggle_street(bridge)
  service.set_scenario(scenario)
  expect run(edit service, 900).any(event => uses(event, a, b))
}

test "a van that has no need of a street stays on offer when it's closed" {
  city = City()
  var service = Service(city, Scenario(city), 20), scenario = copy service.scenario
  expect scenario.toggle_street(100)
  service.set_scenario(scenario)
  expect service.hail(200) is :offered(_, considered, some(_)) and considered.size == 10
}

// The only van has just taken a rider, who would be late if it kept off the closed avenues.
fn with_van_on_old_map(city: City) -> Service {
  var scenario = without_requests(city, detour_percent: 0)
  var service = Service(city, scenario, 1)
  :offered(journey, _, some(0)) = service.hail(service.vans[0].spot.corner) else panic("refused")
  for number, street in city.streets {
    if street.road == :avenue { _ = scenario.toggle_street(number) }
  }

  expect scenario.routes.value.seconds(journey.trip.from, journey.trip.to) > journey.trip.arrive_by
  service.set_scenario(scenario)
  service
}

test "a van that keeps its old map is offered nobody until it has changed over" {
  var service = with_van_on_old_map(City())
  expect service.hail(service.vans[0].spot.corner) is :offered(_, considered, none)
    and considered.is_empty()
  _ = run(edit service, 900)
  expect service.hail(service.vans[0].spot.corner) is :offered(_, _, some(0))
}

test "a van is back on offer in the very second that it can change over" {
  var service = with_van_on_old_map(City())
  while not service.vans[0].stops.is_empty() {
    _ = service.tick()
    var van = copy service.vans[0]
    expect van.try_routes(service.scenario.routes) == (service.available_from(0) == [0])
  }
}

test "a van that has to cross a closed bridge still goes round another closed street" {
  city = City()
  var scenario = without_requests(city, detour_percent: 0)
  var service = Service(city, scenario, 1)

  // This trip takes the avenue and then the middle bridge, with under two minutes to spare.
  expect service.hail(156) is :offered(_, _, some(0))
  bridge = (182, 183)
  avenue = (180, 181)
  var undisturbed = copy service
  expect run(edit undisturbed, 900).any(event => uses(event, avenue.0, avenue.1))

  // There's time to go round the avenue's barrier, but not the bridge's.
  for (a, b) in [bridge, avenue] {
    street = city.street_between(a, b) else panic("no such street")
    var alone = Scenario(city), van = copy service.vans[0]
    expect alone.toggle_street(street) and van.try_routes(alone.routes) == ((a, b) == avenue)
    expect scenario.toggle_street(street)
    service.set_scenario(scenario)
  }

  events = run(edit service, 900)
  expect service.vans[0].stops.is_empty()
  expect events.any(event => uses(event, bridge.0, bridge.1))
  expect not events.any(event => uses(event, avenue.0, avenue.1))
}

test "an idle van goes to where someone was turned away" {
  city = City()
  var service = Service(city, without_requests(city), 1)
  far_corner = city.corners.size - 1
  _ = run(edit service, 1)
  expect service.hail(far_corner) is :offered(_, _, none)
  _ = run(edit service, 900)
  expect service.hail(far_corner) is :offered(_, _, some(0))
}

test "each refusal sends the nearest van that's idle and on duty, and a resize calls it off" {
  city = City()
  scenario = without_requests(city)
  var service = Service(city, scenario, 8, seats: 0)  // With no seats, everyone is refused.
  service.set_fleet_size(5)
  nearest = [0, 1, 2, 3, 4].sorted_by(
    van => scenario.routes.value.seconds(service.vans[van].spot.corner, 20)
  )
  starts = service.vans.map(van => van.spot.corner)
  for _ in 0..2 { expect service.hail(20) is :offered(_, _, none) }

  var shrunk = copy service
  _ = run(edit service, 900)
  for number, van in service.vans {
    expect van.spot.corner == if nearest[..2].has(number) { 20 } else { starts[number] }
  }

  shrunk.set_fleet_size(1)
  _ = run(edit shrunk, 900)
  expect shrunk.vans[1..].map(van => van.spot.corner) == starts[1..]
}

test "only a van with no riders is sent to a refusal, and it can be sent again once it's there" {
  city = City()
  scenario = without_requests(city)
  var service = Service(city, scenario, 2, seats: 1)
  here = service.vans[0].spot.corner
  expect service.hail(here) is :offered(_, _, some(0))
  service.set_fleet_size(1)
  expect service.hail(here) is :offered(_, _, none)
  expect service.drivers.all(driver => driver.haunt is none)

  var seatless = Service(city, scenario, 1, seats: 0)
  for corner in [20, 300] {
    _ = seatless.hail(corner)
    _ = run(edit seatless, 900)
    expect seatless.vans[0].spot.corner == corner
  }
}

test "a van that finds a rider on its way to a refusal doesn't go on there afterward" {
  city = City()
  var service = Service(city, without_requests(city), 1)
  expect service.hail(city.corners.size - 1) is :offered(_, _, none)
  :offered(journey, _, some(0)) = service.hail(service.vans[0].spot.corner) else panic("refused")
  _ = run(edit service, 1800)
  expect service.vans[0].spot.corner == journey.trip.to
}

test "the service gets the requests that its demand makes, at each rate" {
  city = City()
  var scenario = Scenario(city)
  for rate in [50, 900] {
    scenario.requests_per_hour = rate
    var service = Service(city, scenario, 5, seed: 3), demand = Demand(city, 3)
    for _ in 0..1200 {
      offers = service.tick()
        .filter_map(event => if event is :offered(journey, _, _) { journey.request } else { none })
      expect offers.first() == demand.next(rate) and offers.size <= 1
    }
  }
}

// ## With a planner who meddles

// The planner acts every 90 seconds. Then the requests stop, and the vans finish their work.
fn inspect(meddlings: [Meddling], seed: Int = 1) -> Inspector {
  city = City()
  var service = Service(city, Scenario(city), 12, seed: seed), inspector = Inspector(city)
  run_watched(edit service, edit inspector, 300)
  for meddling in meddlings {
    decision = meddling.decide(service, city)
    service.set_scenario(decision.scenario)
    service.set_fleet_size(decision.fleet_size)
    service.set_seats(decision.seats)
    inspector.seats = decision.seats
    if decision.crowd is some(venue) {
      for _ in 0..18 {
        event = service.hail(venue)
        inspector.watch(service, [event])
      }
    }

    run_watched(edit service, edit inspector, 90)
  }

  run_watched(edit service, edit inspector, 600)
  service.scenario.requests_per_hour = 0
  run_watched(edit service, edit inspector, 1800)
  expect service.vans.all(van => van.seats == inspector.seats)
  inspector
}

fn run_watched(edit service: Service, edit inspector: Inspector, seconds: Int) {
  for _ in 0..seconds {
    events = service.tick()
    inspector.watch(service, events)
  }
}

test "whatever the planner does, the inspector finds no fault, and everyone gets home" (
  meddlings: Meddlings,
  seed: u8,
) {
  set_time_limit(120s)
  inspector = inspect(meddlings, seed: seed)
  expect inspector.is_everyone_home() and inspector.delivered > 0
}

test "a crowd at a meeting point fills a van to its six seats, and no further" {
  inspector = inspect([:resize(60), :add_point(164), :detour(100), :crowd(164)])
  expect inspector.is_everyone_home() and inspector.fullest_van == 6
}

test "vans that are made smaller under a crowd still get everyone home" {
  crowd = [Meddling.resize(60), :add_point(164), :detour(100), :crowd(164)]
  inspector = inspect(crowd + [:seats(1), :crowd(164), :seats(3), :block_van(2), :crowd(164)])
  expect inspector.is_everyone_home() and inspector.fullest_van == 6
}

test "with the streets closed under them, vans pass barriers only for riders that they had" {
  inspector = inspect([Meddling.detour(0)] + List.filled_by(11, van => Meddling.block_van(u8(van))))
  expect inspector.is_everyone_home() and inspector.barriers_passed > 0
}

test "vans that were off duty when a bridge was closed don't use it when they come back" {
  bridge = Bridge.middle.street
  inspector = inspect([:resize(40), :resize(1), :toggle_street(bridge), :resize(40), :demand(900)])
  expect inspector.is_everyone_home() and inspector.delivered > 100
}

// ## Closing many streets

// These are spread along the avenues, and include the middle and south bridges. They close all at
// once when Undo restores a plan after Start over, which used to freeze the page.
const restored_closures: List<Size> = [
  0, 4, 8, 12, 16, 20, 24, 26, 28, 37, 41, 45, 46, 49, 53, 57, 61, 65, 74, 78, 82, 86, 90, 94, 98,
]

// A test's CPU time is a count of steps, so it's the same on any machine. Finding every route in
// the city counts as 17 ms.
fn close_within(limit: Duration, edit service: Service, streets: [Size]) {
  var scenario = copy service.scenario
  for street in streets { _ = scenario.toggle_street(street) }
  service = tasks.isolated(limits: tasks.Limits { cpu: :total(limit) }, () => {
    var changed = copy service
    changed.set_scenario(scenario)
    changed
  })
}

// Checks on a full table of routes that the van would be late without any one of them.
fn barriers_kept(van: Van, current: Routes) -> Int {
  own = van.routes.value.links
  kept = own.filter(link => not current.links.has(link))
  for barrier in kept {
    without =
      Routes.find(current.corner_count, own.filter(link => link != barrier)) else panic("cut off")
    var other = copy van
    expect not other.try_routes(Frozen.of(without))
  }

  kept.size
}

test "twenty-five closures come back without a freeze, and everyone is still on time" {
  set_time_limit(120s)
  city = City()
  var service = Service(city, opening_scenario(city), 30)
  var inspector = Inspector(city)
  run_watched(edit service, edit inspector, 25 * 60)
  close_within(250ms, edit service, restored_closures)
  expect service.scenario.closed == restored_closures
  expect service.vans.count(van => barriers_kept(van, service.scenario.routes.value) > 0) == 23

  service.scenario.requests_per_hour = 0
  run_watched(edit service, edit inspector, 1800)
  expect inspector.is_everyone_home()
}

type Stride = Int where 1 <= it <= 4
type BatchSize = Int where 1 <= it <= 110

// The avenues have the lowest numbers, and closing those makes the most vans late.
data Batch { first: u8, stride: Stride, size: BatchSize }

fn close_batches(batches: [Batch], fleet_size: FleetSize, detour: Percent, rate: RequestsPerHour) {
  city = City()
  var scenario = Scenario(city)
  (scenario.detour_percent, scenario.requests_per_hour) = (detour, rate)
  var service = Service(city, scenario, fleet_size)
  _ = run(edit service, 900)
  for batch in batches {
    close_within(
      400ms,
      edit service,
      List.filled_by(batch.size, n => batch.first + n * batch.stride),
    )
  }

  tasks.isolated(limits: tasks.Limits { cpu: :total(400ms) }, () => {
    var later = copy service
    _ = run(edit later, 15)
  })
}

test "no closure holds up the evening, when it's made or as vans pass its barriers" (
  batches: [Batch; 2],
  fleet_size: FleetSize,
  detour: Percent,
  rate: RequestsPerHour,
) {
  set_time_limit(120s)
  close_batches(batches, fleet_size, detour, rate)
}

test "closing every avenue under sixty full vans doesn't hold up the evening" {
  set_time_limit(120s)
  close_batches([Batch { first: 0, stride: 1, size: 110 }], 60, 100, 900)
}
