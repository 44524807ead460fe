// How few vans does the city need? A study finds out by replaying one day's requests with fleets of
// different sizes. It works a little at a time, so that the page can keep drawing.
import ../city/city { City }
import ./scenario { Scenario }
import ./service { FleetSize, Service, max_fleet, van_seats }
import ./tally { Tally }

// A fleet is enough if it accepts this share of the requests.
pub const target_percent = 90

// The vans start out empty, which flatters them, so the first requests aren't counted.
const warm_up_seconds = 15 * 60
const trial_seconds = warm_up_seconds + 2 * 3600
const study_seed = 7

pub table Scheme | title: Str             | seats: Size | has_walks: Bool {
  solo           | "Solo taxis"           | 1           | false
  shared         | "Shared, door to door" | van_seats   | false
  meeting        | "Shared, with a walk"  | van_seats   | true
}

// The part of a scenario that matters to this scheme.
pub fn Scheme.view_of(self, scenario: Scenario) -> Scenario {
  var seen = copy scenario
  if not @has_walks { (seen.points, seen.walk_minutes) = ([], 0) }
  seen
}

// A fleet of `too_few` has failed its trial, and one of `enough` has passed. They start just
// outside the sizes that can be tried, and close in by halves.
pub data Bracket { too_few: Int = 0, enough: Int = max_fleet + 1 }

pub fn Bracket.is_settled(self) -> Bool { @enough - @too_few <= 1 }

fn Bracket.middle(self) -> FleetSize { (@too_few + @enough) / 2 }

pub type Study {
  pub readonly scheme: Scheme,
  pub readonly bracket: Bracket = Bracket {},
  trial: Service,
  tally: Tally = Tally {},
}

pub fn Study.new(city: City, scheme: Scheme, scenario: Scenario) -> Study {
  Study { scheme, trial: start_trial(city, scheme, scheme.view_of(scenario), Bracket {}.middle()) }
}

fn start_trial(city: City, scheme: Scheme, scenario: Scenario, size: FleetSize) -> Service {
  Service(city, scenario, size, seats: scheme.seats, seed: study_seed)
}

// Starts over, unless nothing that matters to this study has changed.
pub fn Study.follow(edit self, city: City, scenario: Scenario) {
  if @scheme.view_of(scenario).is_like(@trial.scenario) { return }
  self = Study(city, @scheme, scenario)
}

// Replays up to this many seconds.
pub fn Study.work(edit self, city: City, seconds: Int) {
  for _ in 0..seconds {
    if @bracket.is_settled() { return }
    events = @trial.tick()
    if @trial.clock > warm_up_seconds {
      for event in events { @tally.count(event) }
    }

    if @trial.clock == trial_seconds { @end_trial(city) }
  }
}

fn Study.end_trial(edit self, city: City) {
  has_passed = @tally.accepted * 100 >= @tally.asked * target_percent
  if has_passed {
    @bracket.enough = @trial.fleet_size
  } else {
    @bracket.too_few = @trial.fleet_size
  }

  if @bracket.is_settled() { return }
  @trial = start_trial(city, @scheme, @trial.scenario, @bracket.middle())
  @tally = Tally {}
}
