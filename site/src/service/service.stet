// A fleet at work: requests come in, the nearest vans bid for them, and the vans drive.
import ../city/city { City }
import ../rules/dispatch
import ../rules/plan { Stop }
import ../rules/routes { Corner }
import ../rules/van { Van }
import ./demand { Demand, Request }
import ./scenario { Journey, Scenario }

pub const max_fleet = 120
pub const van_seats = 6

// Each request is offered to this many of the vans that could be there soonest.
const vans_considered = 10

pub type FleetSize = Int where 1 <= it <= max_fleet

// What happened, for whoever is counting or drawing. A van is known by its position in the fleet.
pub type Event =
  | offered(journey: Journey, considered: List<Size>, winner: Size?)
  | drove(van: Size, from: Corner, to: Corner, seconds: Int, riders: Int)
  | served(van: Size, stop: Stop)

// A van that has no riders drives to its `haunt`, which is where someone was just turned away.
type Driver { haunt: Corner? = none, has_old_map: Bool = false }

// Only the first `fleet_size` vans are on duty. The others keep the promises that they've made.
pub type Service {
  pub readonly scenario: Scenario,
  pub readonly vans: List<Van> = [],
  pub readonly fleet_size: FleetSize = 1,
  pub readonly clock: Int = 0,
  drivers: List<Driver> = [],
  demand: Demand,
  seats: Size,
  corner_count: Size,
  riders_so_far: Int = 0,
}

pub fn Service.new(
  city: City,
  take scenario: Scenario,
  fleet_size: FleetSize,
  seats: Size = van_seats,
  seed: Int = 1,
) -> Service {
  var service = Service {
    scenario,
    demand: Demand(city, seed),
    seats,
    corner_count: city.corners.size,
  }

  service.set_fleet_size(fleet_size)
  service
}

// ## What the planner changes

pub fn Service.set_fleet_size(edit self, size: FleetSize) {
  @fleet_size = size
  while @vans.size < size {
    // Stepping by a prime scatters the vans over the map.
    corner = (@vans.size * 97 + 150) % @corner_count
    @vans.push(Van(@scenario.routes, @seats, corner, @clock + 1))
    @drivers.push(Driver {})
  }

  for edit driver in @drivers[size..] { driver.haunt = none }
}

pub fn Service.set_scenario(edit self, take scenario: Scenario) {
  if scenario.closed != @scenario.closed {
    for number, edit van in @vans {
      @drivers[number].has_old_map = not van.try_routes(scenario.routes)
    }
  }

  @scenario = scenario
}

// Makes one more request than the day would have had.
pub fn Service.hail(edit self, from: Corner) -> Event { @offer(@demand.leaving(from)) }

// ## Each second

pub fn Service.tick(edit self) -> List<Event> {
  @clock += 1
  var events = List<Event>()
  for number in 0..@vans.size { @drive(number, edit events) }
  if @demand.next(@scenario.requests_per_hour) is some(request) { events.push(@offer(request)) }
  events
}

fn Service.drive(edit self, number: Size, edit events: List<Event>) {
  edit van = @vans[number]
  edit driver = @drivers[number]
  while van.time <= @clock {
    if driver.has_old_map and van.try_routes(@scenario.routes) { driver.has_old_map = false }
    if driver.haunt == van.spot.corner { driver.haunt = none }
    match van.act(driver.haunt) {
      :drive(from, to) => events.push(:drove(number, from, to, van.time - @clock, van.aboard.size))
      :serve(stop) => events.push(:served(number, stop))
      :pull_in | :wait => {}
    }
  }
}

fn Service.offer(edit self, request: Request) -> Event {
  @riders_so_far += 1
  journey = @scenario.journey(@riders_so_far, request, @clock)
  var considered = @available_from(journey.trip.from)
  considered.truncate(vans_considered)

  // allow(slow-guard): Checking that the rider is new to ten vans costs far less than their bids.
  winner = dispatch.offer(edit @vans, considered, journey.trip)?.van
  if winner is some(number) {
    @drivers[number].haunt = none
  } else {
    @send_idle_van(journey.trip.from)
  }

  :offered(journey, considered, winner)
}

// The vans that may take a new rider, with those that could reach this corner soonest first. A van
// that still needs a closed street takes nobody new, so that it soon stops needing it.
fn Service.available_from(self, corner: Corner) -> List<Size> {
  var numbers = List<Size>()
  for number in 0..@fleet_size {
    if not @drivers[number].has_old_map { numbers.push(number) }
  }

  numbers
    .map(number => (soonest_at(corner, @vans[number]), number))
    .sorted()
    .map(ranked => ranked.1)
}

// A van whose seats are all spoken for counts as being at its last stop. Otherwise full vans that
// happened to be passing would crowd out those that could help.
fn soonest_at(corner: Corner, van: Van) -> Int {
  is_booked_up = van.stops.count(stop => stop.errand == :drop_off) >= van.seats
  if is_booked_up and van.stops.last() is some(last) {
    return van.end() + van.routes.value.seconds(last.corner, corner)
  }

  van.time + van.routes.value.seconds(van.spot.corner, corner)
}

// Without this, vans would pile up wherever trips end.
fn Service.send_idle_van(edit self, corner: Corner) {
  idle = @available_from(corner)
    .first_where(number => @vans[number].stops.is_empty() and @drivers[number].haunt is none)
  if idle is some(number) { @drivers[number].haunt = corner }
}
