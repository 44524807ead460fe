// A fleet at work: requests come in, the nearest vans bid for them, and the vans drive.
import ../city/city { City }
import ../rules/barriers { has_only_changed_maps, knows_the_way, needs_each_barrier }
import ../rules/dispatch
import ../rules/plan { Stop }
import ../rules/routes { Corner, Routes }
import ../rules/van { Van, has_only_changed_size, has_right_size }
import ./conduct {
  are_best_placed, could_reach, has_moved_openly, is_accounted_for, is_available, is_fair,
  is_lawful, may_do, would_be_late,
}
import ./demand { Demand, Request }
import ./scenario { Journey, Scenario }

pub const max_fleet = 120
pub const max_seats = 6

// Each request is offered to this many of the vans that could be there soonest.
const vans_considered = 10

pub type FleetSize = Int where 1 <= it <= max_fleet
pub type Seats = Int where 1 <= it <= max_seats

// What happened, for whoever is counting or drawing. A van is known by its position in the fleet.
pub type Event =
  | offered(journey: Journey, considered: List<Size>, winner: Size?)
  | drove(van: Size, from: Corner, to: Corner, seconds: Int, riders: Int)
  | served(van: Size, stop: Stop)

// A van that has no riders drives to its `haunt`, which is where someone was just turned away.
type Driver { haunt: Corner? = none, has_own_map: Bool = false }

// Only the first `fleet_size` vans are on duty. The others keep the promises that they've made.
pub type Service {
  pub readonly scenario: Scenario,
  pub readonly vans: List<Van> = [],
  pub readonly fleet_size: FleetSize = 1,
  pub readonly seats: Size,
  pub readonly clock: Int = 0,
  drivers: List<Driver> = [],
  demand: Demand,
  corner_count: Size,
  riders_so_far: Int = 0,
}
  claim @drivers.size == @vans.size
  // Every van, on duty or off, has the current map unless that would make one of its riders late.
  // Even then, its map has no closed street that it could do without, and leads to all its stops.
  claim every number, van in @vans { has_right_map(van, @drivers[number], @scenario.routes) }
  // No van falls behind the city's clock.
  claim every van in @vans { van.time > @clock }
  // Every van has the fleet's seats, and only has more while its riders need each of them.
  claim every van in @vans { has_right_size(van, @seats) }
  // Each request's rider is a new one, and no rider is in the plans of two vans.
  claim every van in @vans {
    every stop in van.stops { stop.rider <= @riders_so_far }
  }
  claim every number, van in @vans {
    every stop in van.stops {
      every other in 0..number { not @vans[other].knows(stop.rider) }
    }
  }

spec fn has_right_map(van: Van, driver: Driver, current: Frozen<Routes>) -> Bool {
  driver.has_own_map == would_be_late(van, current)
    and (driver.has_own_map or identical(van.routes, current))
    and (not driver.has_own_map or needs_each_barrier(van, current.value.links))
    and (not driver.has_own_map or knows_the_way(van.routes.value, van.stops))
}

pub fn Service.new(
  city: City,
  take scenario: Scenario,
  fleet_size: FleetSize,
  seats: Size = max_seats,
  seed: Int = 1,
) -> Service {
  claim identical(result.scenario, scenario) and result.vans.size == result.fleet_size == fleet_size
  claim result.seats == seats
  claim every van in result.vans { van.seats == seats and van.stops.is_empty() }

  var service = Service {
    scenario,
    demand: Demand(city, seed),
    seats,
    corner_count: city.corners.size,
  }

  service.set_fleet_size(fleet_size)
  service
}

// Whether a van is on duty, or still has a stop to make.
pub fn Service.is_working(self, van: Size) -> Bool {
  van < @fleet_size or not @vans[van].stops.is_empty()
}

// ## What the planner changes

pub fn Service.set_fleet_size(edit self, size: FleetSize) {
  claim @fleet_size == size and @vans.size == max(old @vans.size, size)
  claim identical(@scenario, old @scenario) and (@seats, @clock) == old (@seats, @clock)

  // A van that goes off duty keeps its riders.
  claim every number, van in old @vans { identical(@vans[number], van) }
  claim every van in @vans[old @vans.size..] { van.seats == @seats and van.stops.is_empty() }

  @fleet_size = size
  while @vans.size < size {
    // Stepping by a prime scatters the vans over the map.
    corner = (@vans.size * 97 + 150) % @corner_count
    @vans.push(Van(@scenario.routes, @seats, corner, @clock + 1))
    @drivers.push(Driver {})
  }

  for edit driver in @drivers[size..] { driver.haunt = none }
}

pub fn Service.set_seats(edit self, seats: Size) {
  claim identical(self, Service { ..old self, seats, vans: @vans })

  // Each van carries on from where it is, with the same riders and the same promises.
  claim @vans.size == old @vans.size
    and every number, van in old @vans { has_only_changed_size(van, @vans[number]) }

  @seats = seats
  for edit van in @vans { van.resize(seats) }
}

pub fn Service.set_scenario(edit self, take scenario: Scenario) {
  claim identical(@scenario, scenario)
    and (@fleet_size, @seats, @clock) == old (@fleet_size, @seats, @clock)

  claim @vans.size == old @vans.size and every number, van in old @vans {
    has_only_changed_maps(van, @vans[number], scenario.routes.value.links)
  }

  open = scenario.routes.value.links
  has_new_streets = open != @scenario.routes.value.links
  for number, edit van in @vans {
    is_late = not van.try_routes(scenario.routes)
    @drivers[number].has_own_map = is_late
    if is_late and has_new_streets { barriers.shed(edit van, open) }
  }

  @scenario = scenario
}

// Makes one more request than the evening would have had.
pub fn Service.hail(edit self, from: Corner) -> Event {
  claim is_fair(result, old self, @vans)
  claim identical(@scenario, old @scenario)
    and (@fleet_size, @seats, @clock) == old (@fleet_size, @seats, @clock)

  @offer(@demand.leaving(from))
}

// ## Each second

pub fn Service.tick(edit self) -> List<Event> {
  claim @clock == old @clock + 1 and @vans.size == old @vans.size
  claim identical(@scenario, old @scenario) and (@fleet_size, @seats) == old (@fleet_size, @seats)
  claim every event in result {
    event is :offered(_, _, _) or is_lawful(event, old @vans, @scenario.routes, @clock)
  }

  // A request comes after the vans have driven, and is offered to them as they then stand.
  claim every event in result {
    if event is :offered(_, _, _) {
      any driven: Service {
        identical(driven.scenario, @scenario)
          and (driven.fleet_size, driven.seats, driven.clock) == (@fleet_size, @seats, @clock)
          and is_fair(event, driven, @vans)
      }
    }
  }

  // No van gets anywhere except by one of those events.
  claim every number, van in old @vans { has_moved_openly(number, van, @vans[number], result) }

  // A stop only leaves a plan by being made. With `nobody_is_overdue`, it's made by its due time.
  claim every number, van in old @vans {
    every stop in van.stops {
      @vans[number].stops.has(stop) or result.has(:served(number, stop))
    }
  }

  var events = @drive_vans()
  if @demand.next(@scenario.requests_per_hour) is some(request) { events.push(@offer(request)) }
  events
}

// The clock never reaches the time that was promised for a stop that's still to be made.
pub proof fn nobody_is_overdue(service: Service, van: Van) {
  require service.vans.has(van)
  claim every stop in van.stops { service.clock < stop.due }

  plan.none_is_overdue(van.routes.value, van.spot, van.time, van.stops)
}

fn Service.drive_vans(edit self) -> List<Event> {
  claim identical(self, Service { ..old self, clock: @clock, vans: @vans, drivers: @drivers })
  claim @clock == old @clock + 1 and @vans.size == old @vans.size
  claim every event in result { is_lawful(event, old @vans, @scenario.routes, @clock) }
  claim every number, van in old @vans {
    is_accounted_for(number, van.stops, @vans[number].stops, result)
      and has_moved_openly(number, van, @vans[number], result)
  }

  @clock += 1
  var events = List<Event>()
  for number, edit van in @vans {
    @drivers[number].drive(edit van, number, @scenario.routes, @clock, edit events)
    if van.seats > @seats { van.resize(@seats) }
  }

  events
}

fn Driver.drive(
  edit self,
  edit van: Van,
  number: Size,
  current: Frozen<Routes>,
  clock: Int,
  edit events: List<Event>,
) {
  proved require van.time >= clock and has_right_map(van, self, current)
  claim van.time > clock and has_right_map(van, self, current) and van.seats == old van.seats
  claim every event in old events { events.has(event) }
  claim every event in events {
    (old events).has(event) or may_do(event, number, old van, current, clock)
  }

  claim is_accounted_for(number, old van.stops, van.stops, events)
  claim has_moved_openly(number, old van, van, events)
  claim terminates

  while van.time <= clock {
    decreases (max(clock + 1 - van.time, 0), van.stops.size)
    invariant if van.time == clock {
      van.spot.corner == old van.spot.corner and old van.time == clock
    }

    invariant if @has_own_map and van.time == clock {
      old @has_own_map and identical(van.routes, old van.routes)
    }

    invariant is_accounted_for(number, old van.stops, van.stops, events)

    if @haunt == van.spot.corner { @haunt = none }
    spec before = van
    act = van.act(@haunt)
    match act {
      :drive(from, to) => events.push(:drove(number, from, to, van.time - clock, van.aboard.size))
      :serve(stop) => events.push(:served(number, stop))
      :pull_in | :wait => {}
    }

    if not @has_own_map { continue }
    if van.try_routes(current) {
      @has_own_map = false
    } else if act is :drive(from, to) and not current.value.has_street(from, to, van.time - clock) {
      barriers.shed(edit van, current.value.links)
    } else {
      proof barriers.still_needs_each(before, van, current.value.links)
    }
  }
}

fn Service.offer(edit self, request: Request) -> Event {
  claim is_fair(result, old self, @vans)
  claim result is :offered(journey, _, _) and journey.request == request
  claim identical(@scenario, old @scenario)
    and (@fleet_size, @seats, @clock) == old (@fleet_size, @seats, @clock)

  @riders_so_far += 1
  journey = @scenario.journey(@riders_so_far, request, @clock)
  considered = @best_placed(journey.trip.from)
  winner = dispatch.offer(edit @vans, considered, journey.trip)?.van
  if winner is some(number) {
    @drivers[number].haunt = none
  } else {
    @send_idle_van(journey.trip.from)
  }

  :offered(journey, considered, winner)
}

fn Service.best_placed(self, corner: Corner) -> List<Size> {
  claim are_best_placed(result, self, corner)

  var considered = @available_from(corner)
  considered.truncate(vans_considered)
  considered
}

// The vans that may take a new rider, with those that could reach this corner soonest first. A van
// that still needs a closed street or an extra seat takes nobody new, so that it soon stops needing
// it.
fn Service.available_from(self, corner: Corner) -> List<Size> {
  claim every i, number in result { is_available(self, number) and not result[..i].has(number) }
  claim every number in 0..@vans.size { result.has(number) or not is_available(self, number) }
  claim every later in 0..result.size {
    every sooner in 0..later {
      could_reach(corner, @vans[result[sooner]]) <= could_reach(corner, @vans[result[later]])
    }
  }

  var numbers = List<Size>()
  for number in 0..@fleet_size {
    if not @drivers[number].has_own_map and @vans[number].seats == @seats { numbers.push(number) }
  }

  numbers
    .map(number => (soonest_at(corner, @vans[number]), number))
    .sorted()
    .map(ranked => ranked.1)
}

// A van whose seats are all spoken for counts as being at its last stop. Otherwise full vans that
// happened to be passing would crowd out those that could help.
fn soonest_at(corner: Corner, van: Van) -> Int {
  claim result == could_reach(corner, van)

  is_booked_up = van.stops.count(stop => stop.errand == :drop_off) >= van.seats
  if is_booked_up and van.stops.last() is some(last) {
    return van.end() + van.routes.value.seconds(last.corner, corner)
  }

  van.time + van.routes.value.seconds(van.spot.corner, corner)
}

// Without this, vans would pile up wherever trips end.
fn Service.send_idle_van(edit self, corner: Corner) {
  claim identical(self, Service { ..old self, drivers: @drivers })

  idle = @available_from(corner)
    .first_where(number => @vans[number].stops.is_empty() and @drivers[number].haunt is none)
  if idle is some(number) { @drivers[number].haunt = corner }
}
