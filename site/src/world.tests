import ./service/meddling { Meddlings }

fn a_world() -> World {
  city = City()
  World(city, Scenario(city), 25, 6)
}

test "each van is drawn by the street that it's on, with as many riders as it has" {
  var world = a_world()
  for _ in 0..40 {
    world.advance(7.3)
    for number, body in world.bodies {
      at = body.pose_at(world.part).at
      goal = world.service.vans[number].spot.corner
      streets = world.city.streets.filter(street => street.a == goal or street.b == goal)
      expect streets.any(street => world.city.distance_to(street, at) < 70)
      expect body.riders.size == world.service.vans[number].aboard.size
    }
  }
}

// The journeys that are asked for in the next five minutes, and are still on the map.
fn next_journeys(edit world: World) -> List<Journey> {
  start = world.service.clock
  world.advance(300)
  world.riders.map((_, rider) => rider.journey).filter(journey => journey.asked_at > start)
}

test "moving the detour alone changes what the next riders are promised" {
  var world = a_world(), scenario = copy world.service.scenario
  for (percent, times_direct) in [(0, 1), (100, 2)] {
    scenario.detour_percent = percent
    world.obey(scenario, 25, 6)
    trips = next_journeys(edit world).map(journey => journey.trip)
    expect trips.size > 10
    for trip in trips {
      direct = scenario.routes.value.seconds(trip.from, trip.to) + 30
      expect trip.arrive_by - trip.board_by == direct * times_direct
    }
  }
}

test "moving the longest walk alone changes how far the next riders walk" {
  var world = a_world(), scenario = copy world.service.scenario
  scenario.points = [48, 60, 164, 199, 257, 291]
  for minutes in [2, 5, 0] {
    scenario.walk_minutes = minutes
    world.obey(scenario, 25, 6)
    longest = next_journeys(edit world).map(journey => journey.first_walk.seconds).max()
    expect longest is some(seconds) and (minutes - 1) * 60 < seconds <= minutes * 60
  }
}

test "a crowd is eighteen requests from near the venue, and the map is empty once they're home" {
  var world = a_world(), quiet = copy world.service.scenario
  quiet.requests_per_hour = 0
  world.obey(quiet, 25, 6)
  world.advance(2400)
  expect world.riders.size == 0

  world.let_out_crowd(200)
  world.advance(20)
  doors = world.riders.map((_, rider) => world.city.corners[rider.journey.request.from])
  expect doors.size == 18 and doors.all(door => (door - world.city.corners[200]).length() <= 200)
  world.advance(2400)
  expect world.riders.size == 0
}

test "crowds wait for the clock, and each is marked until its last person has asked" {
  var world = a_world(), quiet = copy world.service.scenario
  quiet.requests_per_hour = 0
  world.obey(quiet, 25, 6)
  before = world.logbook.total().asked
  for venue in [200, 40] { world.let_out_crowd(venue) }
  for second in 0..=40 {
    world.advance(0)
    expect world.logbook.total().asked - before == min(second, 36)
    expect world.crowds().get(200) == if second < 18 { 18 - second } else { none }
    expect world.crowds().get(40) == if second < 36 { min(36 - second, 18) } else { none }
    world.advance(1)
  }
}

test "a second crowd at the same corner makes its mark larger" {
  var world = a_world()
  for _ in 0..2 { world.let_out_crowd(200) }
  expect world.crowds().size == 1 and world.crowds().get(200) == 36
}

test "a crowd counts in the figures" {
  city = City()
  var scenario = Scenario(city)
  scenario.requests_per_hour = 0
  var world = World(city, scenario, 25, 6)
  world.let_out_crowd(200)
  world.advance(20)
  expect world.logbook.total().asked == 18
}

test "a van that goes off duty stays on the map until it has delivered its riders" {
  var world = a_world(), seen_working = 0
  world.obey(world.service.scenario, 1, 6)
  for _ in 0..180 {
    world.advance(10)
    for number, van in world.service.vans {
      if van.aboard.size == 0 or number == 0 { continue }
      expect world.bodies[number].presence == 1
      seen_working += 1
    }
  }

  expect seen_working > 100
  expect world.bodies[0].presence == 1 and world.bodies[1..].all(body => body.presence == 0)
}

test "smoke comes from empty vans alone" {
  var world = a_world(), puffs_seen = 0
  for _ in 0..300 {
    world.advance(1)
    for puff in world.smoke.puffs.filter(puff => puff.made_at == F32(world.service.clock)) {
      van = world.van_near(puff.at) else panic("there are vans")
      expect world.service.vans[van].aboard.size == 0
      puffs_seen += 1
    }
  }

  expect puffs_seen > 100
}

test "whatever the planner does, the map has each van's riders, and is empty once they're home" (
  meddlings: Meddlings,
) {
  set_time_limit(120s)
  var world = a_world()
  for meddling in meddlings {
    decision = meddling.decide(world.service, world.city)
    world.obey(decision.scenario, decision.fleet_size, decision.seats)
    if decision.crowd is some(venue) { world.let_out_crowd(venue) }
    world.advance(45)
    expect world.bodies.size == world.service.vans.size
    for number, van in world.service.vans {
      dyes = van.aboard.map(rider => world.riders.get(rider)?.dye else panic("not on the map"))
      expect world.bodies[number].riders.sorted() == dyes.sorted()
      expect van.stops.all(stop => world.riders.has(stop.rider))
    }
  }

  var quiet = copy world.service.scenario
  quiet.requests_per_hour = 0
  world.obey(quiet, world.service.fleet_size, world.service.seats)
  while world.service.vans.any(van => not van.stops.is_empty()) { world.advance(60) }
  world.advance(600)
  expect world.riders.size == 0
}
