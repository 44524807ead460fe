import random
import shading { vec2 }
import tasks
import ../city/layout { District }
import ../rules/plan { Errand }
import ../rules/routes { Corner, Routes }
import ./ledger { Times }
import ./meddling { AnyCorner, AnyStreet }
import ./scenario { Journey, WalkMinutes }

fn with_district_points(city: City) -> Scenario {
  var scenario = Scenario(city)
  for district in District.all {
    scenario.points.push(city.nearest_corner(district.center.place()))
  }

  scenario
}

fn settled(
  city: City,
  scheme: Scheme,
  scenario: Scenario,
  floor: Percent,
  seats: Seats = 6,
) -> Study {
  var study = Study(city, scheme, scenario, floor: floor, seats: seats)
  for _ in 0..max_fleet { _ = study.narrow() }
  expect study.bracket.is_settled()
  study
}

fn answer_for(city: City, scheme: Scheme, scenario: Scenario, floor: Percent = 0) -> Int {
  settled(city, scheme, scenario, floor).bracket.enough
}

// Whether each counted request of a whole evening is accepted, worked out without a Study.
fn answers_on(
  city: City,
  scenario: Scenario,
  size: FleetSize,
  seats: Size,
  seed: Int,
) -> List<Bool> {
  var service = Service(city, scenario, size, seats: seats, seed: seed)
  var answers = List<Bool>()
  for second in 1..=8100 {
    for event in service.tick() {
      if event is :offered(_, _, winner) and second > 900 { answers.push(winner is not none) }
    }
  }

  answers
}

fn accepted(city: City, scenario: Scenario, size: FleetSize, seats: Size) -> List<Int> {
  [7, 8, 9, 10, 11].map(
    seed => answers_on(city, scenario, size, seats, seed).count(answer => answer)
  )
}

fn accepts_nine_in_ten(city: City, scenario: Scenario, size: FleetSize, seats: Size) -> Bool {
  answers = [7, 8, 9, 10, 11].flat_map(seed => answers_on(city, scenario, size, seats, seed))
  answers.count(answer => answer) * 10 >= answers.size * 9
}

test "sharing saves vans, and a walk saves more" {
  set_time_limit(120s)
  city = City()
  scenario = with_district_points(city)
  [solo, shared, meeting] = Scheme.all.map(scheme => answer_for(city, scheme, scenario))
    else panic("there are three schemes")
  expect (solo, shared, meeting) == (47, 36, 29)
}

test "the answer is enough, and one van fewer isn't" {
  set_time_limit(120s)
  city = City()
  scenario = with_district_points(city)
  no_points = Scenario(city)
  for (scheme, seen, seats) in [
    (Scheme.solo, no_points, 1),
    (Scheme.shared, no_points, 6),
    (Scheme.meeting, scenario, 6),
  ] {
    answer = answer_for(city, scheme, scenario)
    expect accepts_nine_in_ten(city, seen, answer, seats)
    expect not accepts_nine_in_ten(city, seen, answer - 1, seats)
  }
}

test "the answer is the smallest fleet that's enough, even where a larger one isn't" {
  set_time_limit(120s)
  city = City()
  var scenario = Scenario(city)
  scenario.detour_percent = 0
  for bridge in [vec2(-140, 128), vec2(-45, 745)] {
    expect scenario.toggle_street(city.nearest_street(bridge))
  }

  for (size, total) in [(46, 3987), (52, 4035), (53, 4006)] {
    expect accepted(city, scenario, size, 6).sum() == total
  }

  expect answer_for(city, :shared, scenario) == 52
}

test "the opening plan's fleets accept 4,020 of the 4,466 requests, and one van fewer doesn't" {
  set_time_limit(120s)
  city = City()
  (scenario, no_points) = (with_district_points(city), Scenario(city))
  var study = Study(city, :meeting, scenario)
  _ = study.narrow()
  expect study.requests.map(counts => counts.total()) == [902, 901, 874, 905, 884]
  expect [47, 46].map(size => accepted(city, no_points, size, 1).sum()) == [4076, 4006]
  expect [36, 35].map(size => accepted(city, no_points, size, 6).sum()) == [4025, 3991]
  expect accepted(city, scenario, 29, 6) == [815, 809, 782, 837, 783]
  expect accepted(city, scenario, 28, 6).sum() == 3948
}

test "exactly 90% is enough" {
  city = City()
  var scenario = Scenario(city)
  scenario.requests_per_hour = 22
  answers = [7, 8, 9, 10, 11].flat_map(seed => answers_on(city, scenario, 5, 6, seed))
  expect (answers.count(answer => answer), answers.size) == (189, 210)
  expect answer_for(city, :shared, scenario) == 5
}

// A test's CPU time is a count of steps. A whole evening with 29 vans counts as 55 ms.
test "no step of a search holds the page up for even half an evening's replay" {
  set_time_limit(120s)
  city = City()
  (floor, answer) = each((0, 29), (100, 108))
  var study = Study(city, :meeting, with_district_points(city), floor: floor)
  while not study.bracket.is_settled() {
    study = tasks.isolated(limits: tasks.Limits { cpu: :total(27ms) }, () => {
      var next = copy study
      _ = next.step()
      _ = next.report()
      next
    })
  }

  expect study.bracket.enough == answer
}

// With so few requests, one refusal more or less often decides a trial.
test "a trial that may stop early has the verdict of one that runs to the end" {
  set_time_limit(120s)
  city = City()
  var scenario = Scenario(city)
  for rate in 1..=30 {
    scenario.requests_per_hour = rate * 2
    for size in 1..=12 {
      var study = Study(city, :shared, scenario)
      study.bracket.too_few = size - 1
      expect (study.narrow().enough == size) == accepts_nine_in_ten(city, scenario, size, 6)
    }
  }
}

test "with no requests one van is enough, and with too many no fleet is" {
  set_time_limit(120s)
  city = City()
  var scenario = Scenario(city)
  scenario.requests_per_hour = 0
  expect answer_for(city, :solo, scenario) == 1
  scenario.requests_per_hour = 2400
  expect answer_for(city, :solo, scenario) == max_fleet + 1
}

test "only the scheme with a walk depends on the meeting points, and all depend on the streets" {
  city = City()
  (plain, with_points) = (Scenario(city), with_district_points(city))
  var with_closure = copy plain
  expect with_closure.toggle_street(100)
  for scheme in Scheme.all {
    terms = scheme.view_of(plain).terms()
    expect (scheme.view_of(with_points).terms() != terms) == (scheme == :meeting)
    expect scheme.view_of(with_closure).terms() != terms
  }
}

// ## The floor

// A counted request, and its rider's times if they were accepted.
data Outcome {
  door: Corner,
  is_accepted: Bool,
  walking: Int = 0,
  waiting: Int = 0,
  riding: Int = 0,
  is_followed_home: Bool = false,
}

// The five evenings, worked out without a Study or a Ledger. Each runs on for a whole hour.
fn outcomes_of(city: City, scenario: Scenario, size: FleetSize, seats: Size) -> List<Outcome> {
  [7, 8, 9, 10, 11].flat_map(seed => {
    var service = Service(city, scenario, size, seats: seats, seed: seed)
    var offers = List<(Journey, Bool)>(), stops = Map<(Int, Errand), Int>()
    for second in 1..=8100 + 3600 {
      for event in service.tick() {
        if event is :served(_, stop) { stops[(stop.rider, stop.errand)] = second }
        if event is :offered(journey, _, winner) and 900 < second <= 8100 {
          offers.push((journey, winner is not none))
        }
      }
    }

    offers.map(((journey, is_accepted)) => {
      (door, rider) = (journey.request.from, journey.trip.rider)
      if not is_accepted { return Outcome { door, is_accepted } }
      (some(boarded), some(left)) = (stops.get((rider, :pick_up)), stops.get((rider, :drop_off)))
        else panic("rider {rider} is still under way")
      (first, last) = (Int(journey.first_walk.seconds), Int(journey.last_walk.seconds))
      (waiting, riding) = (boarded - (journey.asked_at + first), left - boarded)
      Outcome {
        door,
        is_accepted,
        walking: first + last,
        waiting,
        riding,
        is_followed_home: left > 8100,
      }
    })
  })
}

// The requests accepted and the requests made, in each area.
fn shares_of(outcomes: [Outcome], walks: Routes) -> List<(Int, Int)> {
  var shares = List.filled(7, (0, 0))
  for outcome in outcomes {
    middles = [164, 199, 60, 48, 291, 257]
    edit share = shares[middles.find_where(it => walks.seconds(outcome.door, it) <= 300) else 6]
    if outcome.is_accepted { share.0 += 1 }
    share.1 += 1
  }

  shares
}

fn passes(outcomes: [Outcome], walks: Routes, floor: Int) -> Bool {
  outcomes.count(outcome => outcome.is_accepted) * 10 >= outcomes.size * 9
    and shares_of(outcomes, walks).all(((served, asked)) => served * 100 >= asked * floor)
}

test "a higher floor takes more vans" {
  set_time_limit(120s)
  city = City()
  (floor, fleets) =
    each((75, [47, 36, 29]), (80, [47, 36, 30]), (85, [49, 37, 33]), (90, [52, 45, 35]))
  scenario = with_district_points(city)
  expect Scheme.all.map(scheme => answer_for(city, scheme, scenario, floor: floor)) == fleets
}

test "from door to door, 45 vans give Downtown 90%, although 46 to 49 don't" {
  set_time_limit(120s)
  city = City()
  scenario = Scenario(city)
  for size in 45..=49 {
    var study = Study(city, :shared, scenario, floor: 90)
    study.bracket.too_few = size - 1
    expect (study.narrow().enough == size) == (size == 45)
  }

  downtown = [45, 49].map(size => {
    shares_of(outcomes_of(city, scenario, size, 6), scenario.walks.value)[0]
  })

  expect downtown == [(798, 879), (791, 879)]
}

// With so few requests, some areas have none, and many get exactly the floor.
test "at every floor, the answer is the smallest fleet that a plain count passes" {
  set_time_limit(120s)
  city = City()
  var scenario = with_district_points(city)
  scenario.requests_per_hour = each(1, 4, 10, 22)
  outcomes = List.filled_by(20, fewer => outcomes_of(city, scenario, fewer + 1, 6))
  for floor in 0..=100 by 5 {
    fewer = outcomes.find_where(it => passes(it, scenario.walks.value, floor))
      else panic("twenty vans would do")
    expect (floor, answer_for(city, :meeting, scenario, floor: floor)) == (floor, fewer + 1)
  }
}

// ## The riders' report

fn report_for(city: City, scheme: Scheme, scenario: Scenario, floor: Percent) -> Report {
  settled(city, scheme, scenario, floor).report() else panic("the search is over")
}

fn expect_plain_figures(report: Report, outcomes: [Outcome], walks: Routes) {
  expect Area.all.map(area => (report.share(area).accepted, report.share(area).asked))
    == shares_of(outcomes, walks)
  expect report.refused_doors == outcomes.filter(it => not it.is_accepted).map(it => it.door)
  expect report.times == Times {
    riders: outcomes.count(it => it.is_accepted),
    walking: outcomes.sum(it => it.walking),
    waiting: outcomes.sum(it => it.waiting),
    riding: outcomes.sum(it => it.riding),
  }
}

test "with a walk, the opening plan's 4,026 riders are timed, with the 376 who get home late" {
  set_time_limit(120s)
  city = City()
  scenario = with_district_points(city)
  (report, outcomes) = (report_for(city, :meeting, scenario, 0), outcomes_of(city, scenario, 29, 6))
  expect report.times
    == Times { riders: 4026, walking: 582_168, waiting: 498_684, riding: 1_806_275 }
  expect outcomes.count(outcome => outcome.is_followed_home) == 376
  expect_plain_figures(report, outcomes, scenario.walks.value)
}

test "the doors where the opening plan's fleet refuses people, with and without a floor" {
  set_time_limit(120s)
  city = City()
  (floor, doors, refusals, worst, most) =
    each((0, 190, 440, [139, 164], 9), (90, 127, 236, [139], 7))
  counts = report_for(city, :meeting, with_district_points(city), floor).refusals_by_door()
  expect (counts.size, counts.values().sum(), counts.values().max())
    == (doors, refusals, some(most))
  expect counts.keys().filter(door => counts.get(door) == most).sorted() == worst
  if floor == 0 { expect not counts.has(199) }
}

test "if no fleet is enough, the report has all five evenings of 120 vans, and none comes sooner" {
  set_time_limit(120s)
  city = City()
  var scenario = Scenario(city)
  scenario.requests_per_hour = 900
  var study = Study(city, :solo, scenario, floor: 100)
  while not study.bracket.is_settled() {
    expect study.report() is none
    _ = study.step()
  }

  report = study.report() else panic("the search is over")
  expect (study.bracket.too_few, report.fleet_size) == (120, 120)
  expect_plain_figures(report, outcomes_of(city, scenario, 120, 1), scenario.walks.value)
}

type FewPoints = List<AnyCorner> where it.size <= 8
type FewRequests = Int where 0 <= it <= 50

data SmallPlan {
  points: FewPoints,
  closed: AnyStreet?,
  walk_minutes: WalkMinutes,
  detour_percent: Percent,
  requests_per_hour: FewRequests,
}

test "any plan's report has the figures of a plain count, for a fleet that passes" (
  plan: SmallPlan,
  scheme: Scheme,
  floor: Percent,
  seats: Seats,
) {
  set_time_limit(120s)
  city = City()
  var scenario = Scenario(city)
  if plan.closed is some(street) { _ = scenario.toggle_street(street) }
  scenario.points = plan.points.map(point => Corner(point))
  scenario.walk_minutes = plan.walk_minutes
  scenario.detour_percent = plan.detour_percent
  scenario.requests_per_hour = plan.requests_per_hour
  study = settled(city, scheme, scenario, floor, seats: seats)
  report = study.report() else panic("the search is over")
  size = if scheme == :solo { 1 } else { seats }
  outcomes = outcomes_of(city, scheme.view_of(scenario), report.fleet_size, size)
  expect_plain_figures(report, outcomes, scenario.walks.value)
  expect passes(outcomes, scenario.walks.value, floor)
    == (study.bracket.enough == report.fleet_size)
}

// With a point at every fifth corner or so, many doors are equally near two.
test "the same points and closures give the same answer and figures, in any order" (seed: u32) {
  set_time_limit(120s)
  city = City()
  var draws = random.new(seed)
  var points: List<Corner> = List.filled_by(70, _ => draws.below(city.corners.size))
  var streets: List<Size> = List.filled_by(4, _ => draws.below(city.streets.size))
  var found = List<Progress>()
  for _ in 0..2 {
    draws.shuffle(edit points)
    draws.shuffle(edit streets)
    var scenario = Scenario(city)
    _ = scenario.close_only(streets)
    (scenario.points, scenario.requests_per_hour) = (points, 50)
    found.push(settled(city, :meeting, scenario, 0).finding().progress)
  }

  expect found[0].report is not none and found[0] == found[1]
}

test "a finding only answers its own question" {
  city = City()
  var scenario = with_district_points(city)
  scenario.requests_per_hour = 10
  finding = settled(city, :meeting, scenario, 50).finding()
  expect finding.progress_on(Scheme.meeting.question(scenario, 50, 6)).report is not none

  var moved = copy scenario
  moved.points[0] = 139
  for other in [
    Scheme.meeting.question(scenario, 55, 6),
    Scheme.meeting.question(scenario, 50, 5),
    Scheme.meeting.question(moved, 50, 6),
    Scheme.shared.question(scenario, 50, 6),
  ] {
    expect finding.progress_on(other) == Progress {}
  }
}

// ## The size of the vans

test "smaller vans take more of them, and solo taxis keep their one seat" {
  set_time_limit(120s)
  city = City()
  (seats, floor, fleets) = each(
    (5, 0, [47, 36, 29]),
    (4, 0, [47, 36, 30]),
    (4, 90, [52, 50, 36]),
    (3, 0, [47, 37, 33]),
    (2, 0, [47, 40, 36]),
    (1, 0, [47, 47, 43]),
  )

  scenario = with_district_points(city)
  studies = Scheme.all.map(scheme => settled(city, scheme, scenario, floor, seats: seats))
  expect studies.map(study => study.bracket.enough) == fleets
}

test "with a walk, 30 four-seat vans accept 4,028 requests, where 29 would accept 3,934" {
  set_time_limit(120s)
  city = City()
  scenario = with_district_points(city)
  expect [30, 29].map(size => accepted(city, scenario, size, 4).sum()) == [4028, 3934]
  report = settled(city, :meeting, scenario, 0, seats: 4).report() else panic("the search is over")
  expect_plain_figures(report, outcomes_of(city, scenario, 30, 4), scenario.walks.value)
}

test "the seats are no part of the solo taxis' question" {
  scenario = Scenario(City())
  for scheme in Scheme.all {
    is_same = scheme.question(scenario, 0, 2) == scheme.question(scenario, 0, 6)
    expect is_same == (scheme == :solo)
  }
}
