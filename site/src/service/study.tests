import random
import tasks
import ../city/bridges { Bridge }
import ../rules/routes { Corner, Routes }
import ./fixtures { opening_scenario, without_requests }
import ./ledger { Times }
import ./meddling { AnyCorner, AnyStreet }
import ./plain_count { Outcome, accepted, outcomes_of, passes, shares_of }
import ./question { Scheme }
import ./scenario { Scenario, WalkMinutes }
import ./service { Seats }

fn settled(
  city: City,
  scheme: Scheme,
  scenario: Scenario,
  floor: Percent,
  seats: Seats = 6,
) -> Study {
  var study = Study(city, scheme.question(scenario, floor, seats))
  for _ in 0..max_fleet { _ = study.narrow() }
  expect study.bracket.is_settled()
  study
}

fn answer_for(city: City, scheme: Scheme, scenario: Scenario, floor: Percent = 0) -> Int {
  settled(city, scheme, scenario, floor).bracket.enough
}

test "sharing saves vans, and a walk saves more" {
  set_time_limit(120s)
  city = City()
  scenario = opening_scenario(city)
  [solo, shared, meeting] = Scheme.all.map(scheme => answer_for(city, scheme, scenario))
    else panic("there are three schemes")
  expect (solo, shared, meeting) == (47, 36, 29)
}

test "the answer is enough, and one van fewer isn't" {
  set_time_limit(120s)
  city = City()
  scenario = opening_scenario(city)
  no_points = Scenario(city)
  for (scheme, seen, seats) in [
    (Scheme.solo, no_points, 1),
    (Scheme.shared, no_points, 6),
    (Scheme.meeting, scenario, 6),
  ] {
    answer = answer_for(city, scheme, scenario)
    expect passes(outcomes_of(city, seen, answer, seats), seen.walks.value, 0)
    expect not passes(outcomes_of(city, seen, answer - 1, seats), seen.walks.value, 0)
  }
}

test "the answer is the smallest fleet that's enough, even where a larger one isn't" {
  set_time_limit(120s)
  city = City()
  var scenario = Scenario(city)
  scenario.detour_percent = 0
  for bridge in [Bridge.middle, :south] { expect scenario.toggle_street(bridge.street) }

  for (size, total) in [(46, 3987), (52, 4035), (53, 4006)] {
    expect accepted(outcomes_of(city, scenario, size, 6)) == total
  }

  expect answer_for(city, :shared, scenario) == 52
}

test "the opening plan's fleets accept over 90% of the 4,466 requests, and one van fewer doesn't" {
  set_time_limit(120s)
  city = City()
  (scenario, no_points) = (opening_scenario(city), Scenario(city))
  var study = Study(city, Scheme.meeting.question(scenario, 0, 6))
  _ = study.narrow()
  expect study.requests.map(counts => counts.total()) == [902, 901, 874, 905, 884]
  expect [47, 46].map(size => accepted(outcomes_of(city, no_points, size, 1))) == [4076, 4006]
  expect [36, 35].map(size => accepted(outcomes_of(city, no_points, size, 6))) == [4025, 3991]
  outcomes = outcomes_of(city, scenario, 29, 6)
  expect [7, 8, 9, 10, 11].map(seed => accepted(outcomes.filter(it => it.seed == seed)))
    == [815, 809, 782, 837, 783]
  expect accepted(outcomes_of(city, scenario, 28, 6)) == 3948
}

test "exactly 90% is enough" {
  city = City()
  var scenario = Scenario(city)
  scenario.requests_per_hour = 22
  outcomes = outcomes_of(city, scenario, 5, 6)
  expect (accepted(outcomes), outcomes.size) == (189, 210)
  expect answer_for(city, :shared, scenario) == 5
}

// A test's CPU time is a count of steps. A whole evening with 29 vans counts as 55 ms.
test "no step of a search holds the page up for even half an evening's replay" {
  set_time_limit(120s)
  city = City()
  (floor, answer) = each((0, 29), (100, 108))
  var study = Study(city, Scheme.meeting.question(opening_scenario(city), floor, 6))
  while not study.bracket.is_settled() {
    study = tasks.isolated(limits: tasks.Limits { cpu: :total(27ms) }, () => {
      var next = copy study
      _ = next.step()
      _ = next.report()
      next
    })
  }

  expect study.bracket.enough == answer
}

// With so few requests, one refusal more or less often decides a trial.
test "a trial that may stop early has the verdict of one that runs to the end" {
  set_time_limit(120s)
  city = City()
  var scenario = Scenario(city)
  for rate in 1..=30 {
    scenario.requests_per_hour = rate * 2
    for size in 1..=12 {
      var study = Study(city, Scheme.shared.question(scenario, 0, 6))
      study.bracket.too_few = size - 1
      expect (study.narrow().enough == size)
        == passes(outcomes_of(city, scenario, size, 6), scenario.walks.value, 0)
    }
  }
}

test "with no requests one van is enough, and with too many no fleet is" {
  set_time_limit(120s)
  city = City()
  var scenario = without_requests(city)
  expect answer_for(city, :solo, scenario) == 1
  scenario.requests_per_hour = 2400
  expect answer_for(city, :solo, scenario) == max_fleet + 1
}

// ## The floor

test "a higher floor takes more vans" {
  set_time_limit(120s)
  city = City()
  (floor, fleets) =
    each((75, [47, 36, 29]), (80, [47, 36, 30]), (85, [49, 37, 33]), (90, [52, 45, 35]))
  scenario = opening_scenario(city)
  expect Scheme.all.map(scheme => answer_for(city, scheme, scenario, floor: floor)) == fleets
}

test "from door to door, 45 vans give Downtown 90%, although 46 to 49 don't" {
  set_time_limit(120s)
  city = City()
  scenario = Scenario(city)
  for size in 45..=49 {
    var study = Study(city, Scheme.shared.question(scenario, 90, 6))
    study.bracket.too_few = size - 1
    expect (study.narrow().enough == size) == (size == 45)
  }

  downtown = [45, 49].map(size => {
    shares_of(outcomes_of(city, scenario, size, 6), scenario.walks.value)[0]
  })

  expect downtown == [(798, 879), (791, 879)]
}

// With so few requests, some areas have none, and many get exactly the floor.
test "at every floor, the answer is the smallest fleet that a plain count passes" {
  set_time_limit(120s)
  city = City()
  var scenario = opening_scenario(city)
  scenario.requests_per_hour = each(1, 4, 10, 22)
  outcomes = List.filled_by(20, fewer => outcomes_of(city, scenario, fewer + 1, 6))
  for floor in 0..=100 by 5 {
    fewer = outcomes.find_where(it => passes(it, scenario.walks.value, floor))
      else panic("twenty vans would do")
    expect (floor, answer_for(city, :meeting, scenario, floor: floor)) == (floor, fewer + 1)
  }
}

// ## The riders' report

fn report_for(city: City, scheme: Scheme, scenario: Scenario, floor: Percent) -> Report {
  settled(city, scheme, scenario, floor).report() else panic("the search is over")
}

fn expect_plain_figures(report: Report, outcomes: [Outcome], walks: Routes) {
  expect Area.all.map(area => (report.share(area).accepted, report.share(area).asked))
    == shares_of(outcomes, walks)
  expect report.refused_doors == outcomes.filter(it => not it.is_accepted).map(it => it.door)
  expect report.times == Times {
    riders: accepted(outcomes),
    walking: outcomes.sum(it => it.walking),
    waiting: outcomes.sum(it => it.waiting),
    riding: outcomes.sum(it => it.riding),
  }
}

test "with a walk, the opening plan's 4,026 riders are timed, with the 376 who get home late" {
  set_time_limit(120s)
  city = City()
  scenario = opening_scenario(city)
  (report, outcomes) = (report_for(city, :meeting, scenario, 0), outcomes_of(city, scenario, 29, 6))
  expect report.times
    == Times { riders: 4026, walking: 582_168, waiting: 498_684, riding: 1_806_275 }
  expect outcomes.count(outcome => outcome.is_followed_home) == 376
  expect_plain_figures(report, outcomes, scenario.walks.value)
}

test "the doors where the opening plan's fleet refuses people, with and without a floor" {
  set_time_limit(120s)
  city = City()
  (floor, doors, refusals, worst, most) =
    each((0, 190, 440, [139, 164], 9), (90, 127, 236, [139], 7))
  counts = report_for(city, :meeting, opening_scenario(city), floor).refusals_by_door()
  expect (counts.size, counts.values().sum(), counts.values().max())
    == (doors, refusals, some(most))
  expect counts.keys().filter(door => counts.get(door) == most).sorted() == worst
  if floor == 0 { expect not counts.has(199) }
}

test "if no fleet is enough, the report has all five evenings of 120 vans, and none comes sooner" {
  set_time_limit(120s)
  city = City()
  var scenario = Scenario(city)
  scenario.requests_per_hour = 900
  var study = Study(city, Scheme.solo.question(scenario, 100, 6))
  while not study.bracket.is_settled() {
    expect study.report() is none
    _ = study.step()
  }

  report = study.report() else panic("the search is over")
  expect (study.bracket.too_few, report.fleet_size) == (120, 120)
  expect_plain_figures(report, outcomes_of(city, scenario, 120, 1), scenario.walks.value)
}

type FewPoints = List<AnyCorner> where it.size <= 8
type FewRequests = Int where 0 <= it <= 50

data SmallPlan {
  points: FewPoints,
  closed: AnyStreet?,
  walk_minutes: WalkMinutes,
  detour_percent: Percent,
  requests_per_hour: FewRequests,
}

test "any plan's report has the figures of a plain count, for a fleet that passes" (
  plan: SmallPlan,
  scheme: Scheme,
  floor: Percent,
  seats: Seats,
) {
  set_time_limit(120s)
  city = City()
  var scenario = Scenario(city)
  if plan.closed is some(street) { _ = scenario.toggle_street(street) }
  scenario.points = plan.points.map(point => Corner(point))
  scenario.walk_minutes = plan.walk_minutes
  scenario.detour_percent = plan.detour_percent
  scenario.requests_per_hour = plan.requests_per_hour
  study = settled(city, scheme, scenario, floor, seats: seats)
  report = study.report() else panic("the search is over")
  size = if scheme == :solo { 1 } else { seats }
  outcomes = outcomes_of(city, scheme.view_of(scenario), report.fleet_size, size)
  expect_plain_figures(report, outcomes, scenario.walks.value)
  expect passes(outcomes, scenario.walks.value, floor)
    == (study.bracket.enough == report.fleet_size)
}

// With a point at every fifth corner or so, many doors are equally near two.
test "the same points and closures give the same answer and figures, in any order" (seed: u32) {
  set_time_limit(120s)
  city = City()
  var draws = random.new(seed)
  var points: List<Corner> = List.filled_by(70, _ => draws.below(city.corners.size))
  var streets: List<Size> = List.filled_by(4, _ => draws.below(city.streets.size))
  var found = List<Progress>()
  for _ in 0..2 {
    draws.shuffle(edit points)
    draws.shuffle(edit streets)
    var scenario = Scenario(city)
    _ = scenario.close_only(streets)
    (scenario.points, scenario.requests_per_hour) = (points, 50)
    found.push(settled(city, :meeting, scenario, 0).finding().progress)
  }

  expect found[0].report is not none and found[0] == found[1]
}

test "a finding only answers its own question" {
  city = City()
  var scenario = opening_scenario(city)
  scenario.requests_per_hour = 10
  finding = settled(city, :meeting, scenario, 50).finding()
  expect finding.progress_on(Scheme.meeting.question(scenario, 50, 6).gist()).report is not none

  var moved = copy scenario
  moved.points[0] = 139
  for other in [
    Scheme.meeting.question(scenario, 55, 6),
    Scheme.meeting.question(scenario, 50, 5),
    Scheme.meeting.question(moved, 50, 6),
    Scheme.shared.question(scenario, 50, 6),
  ] {
    expect finding.progress_on(other.gist()) == Progress {}
  }
}

// ## The size of the vans

test "smaller vans take more of them, and solo taxis keep their one seat" {
  set_time_limit(120s)
  city = City()
  (seats, floor, fleets) = each(
    (5, 0, [47, 36, 29]),
    (4, 0, [47, 36, 30]),
    (4, 90, [52, 50, 36]),
    (3, 0, [47, 37, 33]),
    (2, 0, [47, 40, 36]),
    (1, 0, [47, 47, 43]),
  )

  scenario = opening_scenario(city)
  studies = Scheme.all.map(scheme => settled(city, scheme, scenario, floor, seats: seats))
  expect studies.map(study => study.bracket.enough) == fleets
}

test "with a walk, 30 four-seat vans accept 4,028 requests, where 29 would accept 3,934" {
  set_time_limit(120s)
  city = City()
  scenario = opening_scenario(city)
  expect [30, 29].map(size => accepted(outcomes_of(city, scenario, size, 4))) == [4028, 3934]
  report = settled(city, :meeting, scenario, 0, seats: 4).report() else panic("the search is over")
  expect_plain_figures(report, outcomes_of(city, scenario, 30, 4), scenario.walks.value)
}
