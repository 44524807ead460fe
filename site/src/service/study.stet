// How few vans does the city need? A study finds out by replaying five evenings' requests with
// fleets of different sizes.
import ../city/city { City }
import ./demand { Demand }
import ./scenario { Scenario }
import ./service { FleetSize, Service, max_fleet, van_seats }

part verdict

// A fleet is enough if it accepts this share of all the evenings' requests, taken together.
pub const target_percent = 90

// There's one for each evening.
const seeds = [7, 8, 9, 10, 11]

// The vans start out empty, which flatters them, so the first requests aren't counted.
const warm_up_seconds = 15 * 60
const counted_seconds = 2 * 3600

// An evening is replayed in parts, so that a page that has no worker can draw in between.
const parts = 5
const part_seconds = (warm_up_seconds + counted_seconds) / parts

pub table Scheme | title: Str             | seats: Size | has_walks: Bool {
  solo           | "Solo taxis"           | 1           | false
  shared         | "Shared, door to door" | van_seats   | false
  meeting        | "Shared, with a walk"  | van_seats   | true
}

// The part of a scenario that matters to this scheme.
pub fn Scheme.view_of(self, scenario: Scenario) -> Scenario {
  claim if @has_walks { identical(result, scenario) } else { result.points.is_empty() }
  claim identical(result.routes, scenario.routes) and result.closed == scenario.closed
  claim result.detour_percent == scenario.detour_percent
  claim result.requests_per_hour == scenario.requests_per_hour

  var seen = copy scenario
  if not @has_walks { (seen.points, seen.walk_minutes) = ([], 0) }
  seen
}

// Every fleet up to `too_few` has failed its trial, and one of `enough` has passed. They start just
// outside the sizes that can be tried.
pub data Bracket { too_few: Int = 0, enough: Int = max_fleet + 1 }

pub fn Bracket.is_settled(self) -> Bool { @enough - @too_few <= 1 }

// What every trial in a study has in common.
data Setting { city: City, seats: Size, scenario: Scenario }

// `requests` has a count for each evening. The fleet on trial is the smallest that hasn't failed,
// `refusals` has a count for each evening that it has finished, and `replay` is the one under way.
pub type Study {
  setting: Setting,
  bracket: Bracket = Bracket {},
  requests: List<Int> = [],
  refusals: List<Int> = [],
  replay: Replay? = none,
}
  claim 0 <= @bracket.too_few < @bracket.enough <= max_fleet + 1
  // The planner is never told to buy more vans than would do.
  claim every size in 1..=@bracket.too_few { not is_enough(size, @setting) }
  claim @bracket.enough > max_fleet or is_enough(@bracket.enough, @setting)
  // Nothing is lost or counted twice between one step and the next.
  claim @requests.size <= seeds.size
    and every evening, count in @requests { count == count_requests(@setting, seeds[evening]) }
  claim @bracket.is_settled() or is_trial_of(@bracket.too_few + 1, @setting, @refusals, @replay)

pub fn Study.new(city: City, scheme: Scheme, scenario: Scenario) -> Study {
  claim result.setting.seats == scheme.seats
  claim identical(result.setting.scenario, scheme.view_of(scenario))

  Study { setting: Setting { city, seats: scheme.seats, scenario: scheme.view_of(scenario) } }
}

// Tries the next size of fleet, and returns what's known so far. No size can be skipped, since an
// extra van changes who gets each later request, and sometimes for the worse.
pub fn Study.narrow(edit self) -> Bracket {
  claim identical(@setting, old @setting) and result == @bracket

  // The search ends.
  claim result.is_settled() or result.too_few > old @bracket.too_few

  too_few = @bracket.too_few
  while not @bracket.is_settled() and @bracket.too_few == too_few { _ = @step() }
  @bracket
}

// Does a little of that: counts one evening's requests, or else replays one part of an evening.
pub fn Study.step(edit self) -> Bracket {
  claim identical(@setting, old @setting) and result == @bracket
  claim result.too_few >= old @bracket.too_few
  claim result.is_settled()
    or result.too_few > old @bracket.too_few
    or @progress() > old @progress()

  if @requests.size < seeds.size {
    @requests.push(count_requests(@setting, seeds[@requests.size]))
  } else if not @bracket.is_settled() {
    @continue_trial()
  }

  @bracket
}

// Most trials are of fleets that are far too small, so each stops as soon as it's lost.
fn Study.continue_trial(edit self) {
  proved require @requests.size == seeds.size and not @bracket.is_settled()

  prove @requests.sum() == seeds.sum(seed => count_requests(@setting, seed))
  size: FleetSize = @bracket.too_few + 1
  replay = (@replay.take() else Replay(size, @setting, seeds[@refusals.size])).continued()
  if (@refusals.sum() + replay.refusals) * 100 > @requests.sum() * (100 - target_percent) {
    proof cannot_recover(size, @setting, @refusals, replay)
    (@bracket.too_few, @refusals) = (size, [])
  } else if replay.parts_done < parts {
    @replay = replay
  } else {
    @refusals.push(replay.refusals)
    if @refusals.size == seeds.size {
      proof has_passed(size, @setting, @refusals)
      @bracket.enough = size
    }
  }
}

// How many requests will come after the warm-up, which is the same for any fleet.
fn count_requests(setting: Setting, seed: Int) -> Int {
  var demand = Demand(setting.city, seed), count = 0
  for second in 0..warm_up_seconds + counted_seconds {
    is_asked = demand.next(setting.scenario.requests_per_hour) is not none
    if is_asked and second >= warm_up_seconds { count += 1 }
  }

  count
}

// ## One evening

data Replay { service: Service, parts_done: Size = 0, refusals: Size = 0 }

fn Replay.new(size: FleetSize, setting: Setting, seed: Int) -> Replay {
  Replay {
    service: Service(setting.city, setting.scenario, size, seats: setting.seats, seed: seed),
  }
}

fn Replay.continued(take self) -> Replay {
  claim result.parts_done == old @parts_done + 1 and result.refusals >= old @refusals

  for _ in 0..part_seconds {
    refused = @service.tick().count(event => event is :offered(_, _, none))
    if @service.clock > warm_up_seconds { @refusals += refused }
  }

  @parts_done += 1
  self
}
