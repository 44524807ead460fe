// How few vans does the city need? A study finds out by replaying five evenings' requests with
// fleets of different sizes.
import ../city/areas { Area, Areas }
import ../city/city { City }
import ./ledger { Counts }
import ./question { Gist, Question }
import ./replay {
  Replay, Setting, count_requests, counted, is_on_the_way, is_replay_of, latest_second,
}
import ./report { Report, is_sum_of }
import ./scenario { Percent }
import ./service { FleetSize, max_fleet }

part finding
part verdict

// A fleet has to accept this share of all the evenings' requests, taken together.
pub const target_percent = 90

// There's one for each evening.
const seeds = [7, 8, 9, 10, 11]

// Every fleet up to `too_few` has failed its trial, and one of `enough` has passed. They start just
// outside the sizes that can be tried.
pub data Bracket { too_few: Int = 0, enough: Int = max_fleet + 1 }

pub fn Bracket.is_settled(self) -> Bool { @enough - @too_few <= 1 }

// `requests` has the counts of each evening. The fleet on trial is the smallest that hasn't failed,
// `finished` has the evenings that it has played out, and `replay` is the one under way.
pub type Study {
  setting: Setting,
  bracket: Bracket = Bracket {},
  requests: List<Counts> = [],
  finished: List<Replay> = [],
  replay: Replay? = none,
}
  claim 0 <= @bracket.too_few < @bracket.enough <= max_fleet + 1
  // The planner is never told to buy more vans than would do.
  claim every size in 1..=@bracket.too_few { not is_enough(size, @setting) }
  claim @bracket.enough > max_fleet or is_enough(@bracket.enough, @setting)
  // Nothing is lost or counted twice between one step and the next.
  claim @requests.size <= seeds.size
    and every evening, counts in @requests { counts == count_requests(@setting, seeds[evening]) }
  claim is_trial_of(min(@bracket.too_few + 1, max_fleet), @setting, @finished, @replay)
  claim @bracket.is_settled() or @bracket.enough > max_fleet
  claim @bracket.is_settled() == (@finished.size == seeds.size)
  claim if @replay is some(under_way) { under_way.service.clock < latest_second }

pub fn Study.new(city: City, question: Question) -> Study {
  claim identical(result.setting.question, question)
  claim identical(result.setting.areas, Areas(city, question.scenario.walks.value))
  claim terminates

  Study { setting: Setting { city, areas: Areas(city, question.scenario.walks.value), question } }
}

// Tries the next size of fleet, and returns what's known so far. No size can be skipped, since an
// extra van changes who gets each later request, and sometimes for the worse.
pub fn Study.narrow(edit self) -> Bracket {
  claim identical(@setting, old @setting) and result == @bracket

  // The search ends, since each call does, and there are only so many fleets to rule out.
  claim result.is_settled() or result.too_few > old @bracket.too_few
  claim terminates

  too_few = @bracket.too_few
  while not @bracket.is_settled() and @bracket.too_few == too_few {
    decreases @work_left()

    _ = @step()
  }

  @bracket
}

// Does a little of that: counts one evening's requests, or else replays one part of an evening.
pub fn Study.step(edit self) -> Bracket {
  claim identical(@setting, old @setting) and result == @bracket
  claim result.too_few >= old @bracket.too_few

  // A search that goes a step at a time ends too.
  claim result.is_settled() or 0 <= @work_left() < old @work_left()
  claim terminates

  if @requests.size < seeds.size {
    @requests.push(count_requests(@setting, seeds[@requests.size]))
  } else if not @bracket.is_settled() {
    @continue_trial()
  }

  @bracket
}

// At most how many seconds are still to be replayed, plus the evenings that have yet to be counted.
spec fn Study.work_left(self) -> Int {
  evenings = (max_fleet - @bracket.too_few) * seeds.size - @finished.size
  evenings * latest_second - (@replay?.service.clock else 0) + (seeds.size - @requests.size)
}

// The figures of the answer's own trial, or of the largest fleet's if none is enough.
fn Study.report(self) -> Report? {
  claim (result is not none) == @bracket.is_settled()
  claim if result is some(report) {
    report.fleet_size == min(@bracket.enough, 120)
      and is_trial_of(report.fleet_size, @setting, @finished, none)
      and @finished.size == 5
      and is_sum_of(report, @finished.map(evening => evening.ledger))
  }

  // The planner is never offered a fleet whose own figures show an area that's left out.
  claim if result is some(report) and @bracket.enough <= max_fleet {
    report.whole_city().percent() >= 90
      and every area: Area { report.share(area).percent() >= @setting.question.floor }
  }

  if not @bracket.is_settled() { return none }
  pooled = Report(min(@bracket.enough, max_fleet), @finished.map(evening => evening.ledger))
  proof has_same_counts(pooled, @setting, @finished)
  prove pooled.asked.in_all() == Area.all.sum(area => asked_in(area, @setting))
  prove pooled.refused.in_all()
    == Area.all.sum(area => refused_in(area, pooled.fleet_size, @setting))
  pooled
}

// ## One fleet's trial

// A trial is lost as soon as its fleet has refused too many, but only won when it's over.
type Standing = undecided | lost | won

fn Study.size_on_trial(self) -> FleetSize {
  proved require not @bracket.is_settled()

  @bracket.too_few + 1
}

fn Study.continue_trial(edit self) {
  proved require @requests.size == seeds.size and not @bracket.is_settled()

  replay = @play_on()
  standing = @judge(replay)
  @record(replay, standing)
}

// Takes the evening that's under way, or else begins the next, and plays a part of it.
fn Study.play_on(edit self) -> Replay {
  proved require @requests.size == seeds.size and not @bracket.is_settled()
  claim identical(self, Study { ..old self, replay: none })
  claim @is_playing(result) and result.service.clock > (old @replay?.service.clock else 0)

  (size, evening) = (@size_on_trial(), @finished.size)
  replay = (@replay.take() else Replay(size, @setting, seeds[evening])).continued(@setting.areas)
  if replay.is_over() and replay.ledger.asked != @requests[evening] {
    panic("every fleet gets the same requests")
  }

  replay
}

fn Study.judge(self, replay: Replay) -> Standing {
  proved require @is_playing(replay)
  claim @stands(result, replay)

  refusals = @finished.map(earlier => earlier.ledger.refused) + [replay.ledger.refused]
  if are_too_many(refusals, @requests, @setting.question.floor) {
    proof cannot_recover(@size_on_trial(), @setting, @finished, replay, @requests)
    return :lost
  }

  if not replay.is_over() or @finished.size + 1 < seeds.size { return :undecided }
  proof has_passed(@size_on_trial(), @setting, @finished + [replay], @requests)
  :won
}

// Most trials are of fleets that are far too small, so each stops as soon as it's lost. The largest
// fleet's always runs to the end, since its figures are wanted even if it fails.
fn Study.record(edit self, take replay: Replay, standing: Standing) {
  proved require @is_playing(replay) and @stands(standing, replay) and @replay is none

  size = @size_on_trial()
  if standing == :lost and size < max_fleet {
    (@bracket.too_few, @finished) = (size, [])
  } else if not replay.is_over() {
    @replay = replay
  } else {
    @finished.push(replay)
    if @finished.size < seeds.size { return }
    if standing == :won { @bracket.enough = size } else { @bracket.too_few = size }
  }
}

fn are_too_many(refusals: [Counts], requests: [Counts], floor: Percent) -> Bool {
  claim result == is_beyond_saving(refusals, requests, floor)

  (refused, asked) = (Counts.sum(refusals), Counts.sum(requests))
  refused.total() * 100 > asked.total() * (100 - target_percent)
    or Area.all.any(area => refused.of(area) * 100 > asked.of(area) * (100 - floor))
}
