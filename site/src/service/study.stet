// How few vans does the city need? A study finds out by replaying five evenings' requests with
// fleets of different sizes.
import ../city/areas { Area, Areas }
import ../city/city { City }
import ../rules/plan { Stop }
import ./demand { Demand }
import ./ledger { Counts, Ledger }
import ./report { Report, is_sum_of }
import ./question { Gist, Question }
import ./scenario { Percent }
import ./service { Event, FleetSize, Service, max_fleet }

part ending
part finding
part verdict

// A fleet has to accept this share of all the evenings' requests, taken together.
pub const target_percent = 90

// There's one for each evening.
const seeds = [7, 8, 9, 10, 11]

// The vans start out empty, which flatters them, so the first requests aren't counted.
const warm_up_seconds = 15 * 60
const last_counted_second = warm_up_seconds + 2 * 3600

// An evening is replayed in parts, so that a page that has no worker can draw in between. Each van
// adds to a second's work, so a large fleet's parts are shorter.
const part_seconds = 1500
const part_van_seconds = 60_000

// Every fleet up to `too_few` has failed its trial, and one of `enough` has passed. They start just
// outside the sizes that can be tried.
pub data Bracket { too_few: Int = 0, enough: Int = max_fleet + 1 }

pub fn Bracket.is_settled(self) -> Bool { @enough - @too_few <= 1 }

// What every trial in a study has in common.
data Setting { city: City, areas: Areas, question: Question }

// `requests` has the counts of each evening. The fleet on trial is the smallest that hasn't failed,
// `finished` has the evenings that it has played out, and `replay` is the one under way.
pub type Study {
  setting: Setting,
  bracket: Bracket = Bracket {},
  requests: List<Counts> = [],
  finished: List<Replay> = [],
  replay: Replay? = none,
}
  claim 0 <= @bracket.too_few < @bracket.enough <= max_fleet + 1
  // The planner is never told to buy more vans than would do.
  claim every size in 1..=@bracket.too_few { not is_enough(size, @setting) }
  claim @bracket.enough > max_fleet or is_enough(@bracket.enough, @setting)
  // Nothing is lost or counted twice between one step and the next.
  claim @requests.size <= seeds.size
    and every evening, counts in @requests { counts == count_requests(@setting, seeds[evening]) }
  claim is_trial_of(min(@bracket.too_few + 1, max_fleet), @setting, @finished, @replay)
  claim @bracket.is_settled() or @bracket.enough > max_fleet
  claim @bracket.is_settled() == (@finished.size == seeds.size)
  claim if @replay is some(under_way) { under_way.service.clock < latest_second }

pub fn Study.new(city: City, question: Question) -> Study {
  claim identical(result.setting.question, question)
  claim identical(result.setting.areas, Areas(city, question.scenario.walks.value))
  claim terminates

  Study { setting: Setting { city, areas: Areas(city, question.scenario.walks.value), question } }
}

// Tries the next size of fleet, and returns what's known so far. No size can be skipped, since an
// extra van changes who gets each later request, and sometimes for the worse.
pub fn Study.narrow(edit self) -> Bracket {
  claim identical(@setting, old @setting) and result == @bracket

  // The search ends, since each call does, and there are only so many fleets to rule out.
  claim result.is_settled() or result.too_few > old @bracket.too_few
  claim terminates

  too_few = @bracket.too_few
  while not @bracket.is_settled() and @bracket.too_few == too_few {
    decreases @work_left()

    _ = @step()
  }

  @bracket
}

// Does a little of that: counts one evening's requests, or else replays one part of an evening.
pub fn Study.step(edit self) -> Bracket {
  claim identical(@setting, old @setting) and result == @bracket
  claim result.too_few >= old @bracket.too_few

  // A search that goes a step at a time ends too.
  claim result.is_settled() or 0 <= @work_left() < old @work_left()
  claim terminates

  if @requests.size < seeds.size {
    @requests.push(count_requests(@setting, seeds[@requests.size]))
  } else if not @bracket.is_settled() {
    @continue_trial()
  }

  @bracket
}

// The figures of the answer's own trial, or of the largest fleet's if none is enough.
fn Study.report(self) -> Report? {
  claim (result is not none) == @bracket.is_settled()
  claim if result is some(report) {
    report.fleet_size == min(@bracket.enough, 120)
      and is_trial_of(report.fleet_size, @setting, @finished, none)
      and @finished.size == 5
      and is_sum_of(report, @finished.map(evening => evening.ledger))
  }

  // The planner is never offered a fleet whose own figures show an area that's left out.
  claim if result is some(report) and @bracket.enough <= max_fleet {
    report.whole_city().percent() >= 90
      and every area: Area { report.share(area).percent() >= @setting.question.floor }
  }

  if not @bracket.is_settled() { return none }
  pooled = Report(min(@bracket.enough, max_fleet), @finished.map(evening => evening.ledger))
  proof has_same_counts(pooled, @setting, @finished)
  prove pooled.asked.in_all() == Area.all.sum(area => asked_in(area, @setting))
  prove pooled.refused.in_all()
    == Area.all.sum(area => refused_in(area, pooled.fleet_size, @setting))
  pooled
}

// Most trials are of fleets that are far too small, so each stops as soon as it's lost. The largest
// fleet's always runs to the end, since its figures are wanted even if it fails.
fn Study.continue_trial(edit self) {
  proved require @requests.size == seeds.size and not @bracket.is_settled()

  size: FleetSize = @bracket.too_few + 1
  evening = @finished.size
  replay = (@replay.take() else Replay(size, @setting, seeds[evening])).continued(@setting.areas)

  // Without this step, the proofs below take a long search.
  prove is_replay_of(size, @setting, seeds[evening], replay)
  refusals = @finished.map(earlier => earlier.ledger.refused) + [replay.ledger.refused]
  is_lost = are_too_many(refusals, @requests, @setting.question.floor)
  if is_lost {
    proof cannot_recover(size, @setting, @finished, replay, @requests)
  }

  if is_lost and size < max_fleet {
    (@bracket.too_few, @finished) = (size, [])
  } else if not replay.is_over() {
    @replay = replay
  } else {
    if replay.ledger.asked != @requests[evening] { panic("every fleet gets the same requests") }
    @finished.push(replay)
    if @finished.size < seeds.size { return }
    if is_lost {
      @bracket.too_few = size
    } else {
      proof has_passed(size, @setting, @finished, @requests)
      @bracket.enough = size
    }
  }
}

fn are_too_many(refusals: [Counts], requests: [Counts], floor: Percent) -> Bool {
  claim result == is_beyond_saving(refusals, requests, floor)

  (refused, asked) = (Counts.sum(refusals), Counts.sum(requests))
  refused.total() * 100 > asked.total() * (100 - target_percent)
    or Area.all.any(area => refused.of(area) * 100 > asked.of(area) * (100 - floor))
}

// How many requests will come after the warm-up, which is the same for any fleet.
fn count_requests(setting: Setting, seed: Int) -> Counts {
  claim terminates

  var demand = Demand(setting.city, seed), counts = Counts()
  for second in 1..=last_counted_second {
    request = demand.next(setting.question.scenario.requests_per_hour) else continue
    if second > warm_up_seconds { counts.add(setting.areas.at(request.from)) }
  }

  counts
}

// ## One evening

type Replay { service: Service, ledger: Ledger = Ledger() }
  // The evening never waits for a rider whom no van is going to drop off.
  claim every rider: Int {
    if @ledger.is_under_way(rider) { will_drop_off(@service, rider) }
  }

fn Replay.new(size: FleetSize, setting: Setting, seed: Int) -> Replay {
  claim (result.service.fleet_size, result.service.seats) == (size, setting.question.seats)

  asked = setting.question
  Replay { service: Service(setting.city, asked.scenario, size, seats: asked.seats, seed: seed) }
}

// An evening goes on, with requests that aren't counted, until its last counted rider is home.
fn Replay.is_over(self) -> Bool {
  claim result or @service.clock < latest_second

  proof nobody_is_out_late(self)
  @service.clock >= last_counted_second and @ledger.is_everyone_home()
}

fn Replay.continued(take self, areas: Areas) -> Replay {
  claim result.service.clock > old @service.clock
  claim every size: FleetSize, setting: Setting, seed: Int {
    if identical(setting.areas, areas) and is_replay_of(size, setting, seed, old self) {
      is_replay_of(size, setting, seed, result)
    }
  }

  spec start = self
  var replay = self
  for done in 0..min(part_seconds, part_van_seconds / replay.service.fleet_size) {
    invariant replay.service.clock == start.service.clock + done

    replay = replay.ticked(areas)
    if replay.is_over() { break }
  }

  replay
}

fn Replay.ticked(take self, areas: Areas) -> Replay {
  claim result.service.clock == old @service.clock + 1
  claim terminates
  claim every area: Area {
    result.ledger.refused.of(area) >= old @ledger.refused.of(area)
  }

  // Only the two hours that follow the first quarter of an hour are counted.
  claim if not 900 < result.service.clock <= 8100 {
    (result.ledger.asked, result.ledger.refused) == old (@ledger.asked, @ledger.refused)
  }

  events = @service.tick()
  is_counted = warm_up_seconds < @service.clock <= last_counted_second
  for at, event in events {
    invariant every rider: Int {
      if @ledger.is_under_way(rider) {
        will_drop_off(@service, rider) or drops_off(events[at..], rider)
      }
    }

    match event {
      :offered(journey, _, winner) => if is_counted {
        @ledger.enter_request(journey, winner is not none, areas)
      }
      :served(_, stop) => @ledger.enter_stop(stop, @service.clock)
      :drove(_, _, _, _, _) => {}
    }
  }

  self
}
