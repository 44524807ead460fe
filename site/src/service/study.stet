// How few vans does the city need? A study finds out by replaying one evening's requests with
// fleets of different sizes.
import ../city/city { City }
import ./demand { Demand }
import ./scenario { Scenario }
import ./service { FleetSize, Service, max_fleet, van_seats }

// A fleet is enough if it accepts this share of the requests.
pub const target_percent = 90

// The vans start out empty, which flatters them, so the first requests aren't counted.
const warm_up_seconds = 15 * 60
const counted_seconds = 2 * 3600
const study_seed = 7

pub table Scheme | title: Str             | seats: Size | has_walks: Bool {
  solo           | "Solo taxis"           | 1           | false
  shared         | "Shared, door to door" | van_seats   | false
  meeting        | "Shared, with a walk"  | van_seats   | true
}

// The part of a scenario that matters to this scheme.
pub fn Scheme.view_of(self, scenario: Scenario) -> Scenario {
  claim if @has_walks { identical(result, scenario) } else { result.points.is_empty() }
  claim identical(result.routes, scenario.routes) and result.closed == scenario.closed
  claim result.detour_percent == scenario.detour_percent
  claim result.requests_per_hour == scenario.requests_per_hour

  var seen = copy scenario
  if not @has_walks { (seen.points, seen.walk_minutes) = ([], 0) }
  seen
}

// Every fleet up to `too_few` has failed its trial, and one of `enough` has passed. They start just
// outside the sizes that can be tried.
pub data Bracket { too_few: Int = 0, enough: Int = max_fleet + 1 }

pub fn Bracket.is_settled(self) -> Bool { @enough - @too_few <= 1 }

pub type Study { city: City, scheme: Scheme, scenario: Scenario, bracket: Bracket = Bracket {} }
  claim 0 <= @bracket.too_few < @bracket.enough <= max_fleet + 1
  // The planner is never told to buy more vans than would do.
  claim every size in 1..=@bracket.too_few { not is_enough(size, @city, @scheme, @scenario) }
  claim @bracket.enough > max_fleet or is_enough(@bracket.enough, @city, @scheme, @scenario)

pub fn Study.new(city: City, scheme: Scheme, scenario: Scenario) -> Study {
  claim result.scheme == scheme and identical(result.scenario, scheme.view_of(scenario))

  Study { city, scheme, scenario: scheme.view_of(scenario) }
}

// Tries the next size of fleet, and returns what's known so far. No size can be skipped, since an
// extra van changes who gets each later request, and sometimes for the worse.
pub fn Study.narrow(edit self) -> Bracket {
  claim identical(self, Study { ..old self, bracket: result })

  // The search ends.
  claim result.is_settled() or result.too_few > old @bracket.too_few

  if @bracket.is_settled() { return @bracket }
  size: FleetSize = @bracket.too_few + 1
  if is_enough(size, @city, @scheme, @scenario) {
    @bracket.enough = size
  } else {
    @bracket.too_few = size
  }

  @bracket
}

// Most trials are of fleets that are far too small, so each stops as soon as it's lost.
fn is_enough(size: FleetSize, city: City, scheme: Scheme, scenario: Scenario) -> Bool {
  var service = Service(city, scenario, size, seats: scheme.seats, seed: study_seed)
  for _ in 0..warm_up_seconds { _ = service.tick() }

  var refusals_left = count_requests(city, scenario) * (100 - target_percent) / 100
  for _ in 0..counted_seconds {
    refusals_left -= service.tick().count(event => event is :offered(_, _, none))
    if refusals_left < 0 { return false }
  }

  true
}

// How many requests will come after the warm-up, which is the same for any fleet.
fn count_requests(city: City, scenario: Scenario) -> Int {
  var demand = Demand(city, study_seed), count = 0
  for second in 0..warm_up_seconds + counted_seconds {
    is_asked = demand.next(scenario.requests_per_hour) is not none
    if is_asked and second >= warm_up_seconds { count += 1 }
  }

  count
}
