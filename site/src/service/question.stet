// The three ways to run a fleet, and what a study is asked about each.
import ./scenario { Percent, Scenario, Terms }
import ./service { Seats }

pub table Scheme | title: Str             | is_shared: Bool | has_walks: Bool {
  solo           | "Solo taxis"           | false           | false
  shared         | "Shared, door to door" | true            | false
  meeting        | "Shared, with a walk"  | true            | true
}

// The size of this scheme's vans, given the size that the planner has chosen.
pub fn Scheme.seats(self, chosen: Seats) -> Seats {
  claim result == if self == :solo { 1 } else { chosen }

  if @is_shared { chosen } else { 1 }
}

// The part of a scenario that matters to this scheme.
pub fn Scheme.view_of(self, scenario: Scenario) -> Scenario {
  claim if @has_walks { identical(result, scenario) } else { result.points.is_empty() }
  claim identical(result.walks, scenario.walks)
  claim identical(result.routes, scenario.routes) and result.closed == scenario.closed
  claim result.detour_percent == scenario.detour_percent
  claim result.requests_per_hour == scenario.requests_per_hour

  var seen = copy scenario
  if not @has_walks { (seen.points, seen.walk_minutes) = ([], 0) }
  seen
}

// All that an answer depends on. `floor` is the share that each area has to get. The size of the
// map's own fleet is no part of it.
pub type Question {
  pub readonly scenario: Scenario,
  pub readonly seats: Seats,
  pub readonly floor: Percent,
}

// This is the only way to put a question.
pub fn Scheme.question(self, scenario: Scenario, floor: Percent, seats: Seats) -> Question {
  claim (result.seats, result.floor) == (@seats(seats), floor)
  claim identical(result.scenario, @view_of(scenario))

  Question { scenario: @view_of(scenario), seats: @seats(seats), floor }
}

// Enough of a question to tell it from any other. It leaves out the routes, which are slow to
// compare, and to send back from a worker.
pub data Gist { terms: Terms, seats: Seats, floor: Percent }

pub fn Question.gist(self) -> Gist {
  claim (result.seats, result.floor) == (@seats, @floor) and result.terms == @scenario.terms()

  Gist { terms: @scenario.terms(), seats: @seats, floor: @floor }
}
