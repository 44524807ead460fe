// An inspector watches the events, keeps their own account of who's where, and holds the service to
// README.md. They never look at a van's plan or its map, and have their own copy of each limit.
import ../city/city { City }
import ../rules/insertion { Trip }
import ../rules/plan { Stop }
import ../rules/routes { Corner }
import ./scenario { Journey, Scenario }
import ./service { Event, Service }

// `seats` is the size that the planner wanted when the rider was accepted.
data Fare { van: Size, trip: Trip, seats: Int, is_aboard: Bool = false }

// Where a van's latest street ends, and when it gets there.
data Arrival { corner: Corner, time: Int }

// `closures` has the latest rider who had asked when each street was closed.
pub type Inspector {
  city: City,
  pub seats: Int,
  fares: Map<Int, Fare> = Map(),
  arrivals: Map<Size, Arrival> = Map(),
  closures: Map<Size, Int> = Map(),
  latest_rider: Int = 0,
  pub readonly delivered: Int = 0,
  pub readonly barriers_passed: Int = 0,
  pub readonly fullest_van: Int = 0,
}

pub fn Inspector.new(city: City, seats: Int = 6) -> Inspector { Inspector { city, seats } }

pub fn Inspector.is_everyone_home(self) -> Bool { @fares.size == 0 }

// Call this after each tick, and after each hail.
pub fn Inspector.watch(edit self, service: Service, events: [Event]) {
  now = service.clock
  @closures.retain((street, _) => service.scenario.closed.has(street))
  for street in service.scenario.closed { _ = @closures.get_or_insert(street, @latest_rider) }

  for event in events {
    match event {
      :offered(journey, considered, winner) => {
        @check_promise(service.scenario, journey, now)
        expect considered.size <= 10 and considered.all(van => van < service.fleet_size)
        expect journey.trip.rider > @latest_rider
        @latest_rider = journey.trip.rider
        van = winner else continue
        expect considered.has(van)
        @fares[journey.trip.rider] = Fare { van, trip: journey.trip, seats: @seats }
      }
      :drove(van, from, to, seconds, riders) => {
        @check_street(van, from, to, seconds)
        if @arrivals.get(van) is some(last) { expect last.corner == from and last.time <= now }
        @arrivals[van] = Arrival { corner: to, time: now + seconds }
        expect riders == @count_aboard(van)
      }
      :served(van, stop) => @check_stop(van, stop, now)
    }
  }

  // Whoever was due by now has been seen to.
  for _, fare in @fares {
    expect now < if fare.is_aboard { fare.trip.arrive_by } else { fare.trip.board_by }
  }
}

fn Inspector.count_aboard(self, van: Size) -> Int {
  @fares.count((_, fare) => fare.van == van and fare.is_aboard)
}

fn Inspector.check_promise(self, scenario: Scenario, journey: Journey, now: Int) {
  (request, trip) = (journey.request, journey.trip)
  for (door, curb) in [(request.from, trip.from), (request.to, trip.to)] {
    walks = scenario.points.map(point => scenario.walks.value.seconds(door, point))
    if walks.min() is some(shortest) and shortest <= scenario.walk_minutes * 60 {
      expect scenario.points.has(curb) and scenario.walks.value.seconds(door, curb) == shortest
    } else {
      expect curb == door
    }
  }

  direct = scenario.routes.value.seconds(trip.from, trip.to) + 30
  expect trip.from != trip.to
  expect trip.ready_at == now + scenario.walks.value.seconds(request.from, trip.from)
  expect trip.board_by == trip.ready_at + 300
  expect trip.arrive_by == trip.board_by + direct + direct * scenario.detour_percent / 100
}

fn Inspector.check_street(edit self, van: Size, from: Corner, to: Corner, seconds: Int) {
  street = @city.street_between(from, to) else panic("no street joins {from} and {to}")
  meters_a_second: F32 = if @city.streets[street].road == :avenue { 9 } else { 3.6 }
  meters = (@city.corners[from] - @city.corners[to]).length()
  expect (F32(seconds) - meters / meters_a_second).abs() <= 0.5

  // A barrier is only passed for riders who were accepted before it went up.
  last_before = @closures.get(street) else return
  expect @fares.any((_, fare) => fare.van == van)
  expect @fares.all((rider, fare) => fare.van != van or rider <= last_before)
  @barriers_passed += 1
}

fn Inspector.check_stop(edit self, van: Size, stop: Stop, now: Int) {
  fare = @fares.swap_remove(stop.rider) else panic("rider {stop.rider} has no van")
  expect fare.van == van and fare.is_aboard == (stop.errand == :drop_off)
  if @arrivals.get(van) is some(last) {
    expect last.corner == stop.corner and last.time + 30 <= now
  }

  if fare.is_aboard {
    expect stop.corner == fare.trip.to and now <= fare.trip.arrive_by
    @delivered += 1
  } else {
    expect stop.corner == fare.trip.from and fare.trip.ready_at <= now <= fare.trip.board_by
    @fares[stop.rider] = Fare { ..fare, is_aboard: true }
    @fullest_van = max(@fullest_van, @count_aboard(van))

    // A van is never fuller than the size that was wanted when it last took someone on.
    latest = @fares.filter((_, other) => other.van == van).keys().max() else panic("they're aboard")
    expect @fares.get(latest) is some(newest) and @count_aboard(van) <= newest.seats
  }
}
