import shading { vec2 }
import tasks
import ../city/layout { District }
import ../rules/plan { Errand }
import ../rules/routes { Routes }
import ./scenario { Journey }

fn with_district_points(city: City) -> Scenario {
  var scenario = Scenario(city)
  for district in District.all {
    scenario.points.push(city.nearest_corner(district.center.place()))
  }

  scenario
}

fn answer_for(city: City, scheme: Scheme, scenario: Scenario, floor: Percent = 0) -> Int {
  var study = Study(city, scheme, scenario, floor: floor)
  for _ in 0..max_fleet { _ = study.narrow() }
  expect study.bracket.is_settled()
  study.bracket.enough
}

// Whether each counted request of a whole evening is accepted, worked out without a Study.
fn answers_on(
  city: City,
  scenario: Scenario,
  size: FleetSize,
  seats: Size,
  seed: Int,
) -> List<Bool> {
  var service = Service(city, scenario, size, seats: seats, seed: seed)
  var answers = List<Bool>()
  for second in 1..=8100 {
    for event in service.tick() {
      if event is :offered(_, _, winner) and second > 900 { answers.push(winner is not none) }
    }
  }

  answers
}

fn accepted(city: City, scenario: Scenario, size: FleetSize, seats: Size) -> List<Int> {
  [7, 8, 9, 10, 11].map(
    seed => answers_on(city, scenario, size, seats, seed).count(answer => answer)
  )
}

fn accepts_nine_in_ten(city: City, scenario: Scenario, size: FleetSize, seats: Size) -> Bool {
  answers = [7, 8, 9, 10, 11].flat_map(seed => answers_on(city, scenario, size, seats, seed))
  answers.count(answer => answer) * 10 >= answers.size * 9
}

test "sharing saves vans, and a walk saves more" {
  set_time_limit(120s)
  city = City()
  scenario = with_district_points(city)
  [solo, shared, meeting] = Scheme.all.map(scheme => answer_for(city, scheme, scenario))
    else panic("there are three schemes")
  expect (solo, shared, meeting) == (47, 36, 29)
}

test "the answer is enough, and one van fewer isn't" {
  set_time_limit(120s)
  city = City()
  scenario = with_district_points(city)
  no_points = Scenario(city)
  for (scheme, seen, seats) in [
    (Scheme.solo, no_points, 1),
    (Scheme.shared, no_points, 6),
    (Scheme.meeting, scenario, 6),
  ] {
    answer = answer_for(city, scheme, scenario)
    expect accepts_nine_in_ten(city, seen, answer, seats)
    expect not accepts_nine_in_ten(city, seen, answer - 1, seats)
  }
}

test "the answer is the smallest fleet that's enough, even where a larger one isn't" {
  set_time_limit(120s)
  city = City()
  var scenario = Scenario(city)
  scenario.detour_percent = 0
  for bridge in [vec2(-140, 128), vec2(-45, 745)] {
    expect scenario.toggle_street(city.nearest_street(bridge))
  }

  for (size, total) in [(46, 3987), (52, 4035), (53, 4006)] {
    expect accepted(city, scenario, size, 6).sum() == total
  }

  expect answer_for(city, :shared, scenario) == 52
}

test "the opening plan's fleets accept 4,020 of the 4,466 requests, and one van fewer doesn't" {
  set_time_limit(120s)
  city = City()
  (scenario, no_points) = (with_district_points(city), Scenario(city))
  var study = Study(city, :meeting, scenario)
  _ = study.narrow()
  expect study.requests.map(counts => counts.total()) == [902, 901, 874, 905, 884]
  expect [47, 46].map(size => accepted(city, no_points, size, 1).sum()) == [4076, 4006]
  expect [36, 35].map(size => accepted(city, no_points, size, 6).sum()) == [4025, 3991]
  expect accepted(city, scenario, 29, 6) == [815, 809, 782, 837, 783]
  expect accepted(city, scenario, 28, 6).sum() == 3948
}

test "exactly 90% is enough" {
  city = City()
  var scenario = Scenario(city)
  scenario.requests_per_hour = 22
  answers = [7, 8, 9, 10, 11].flat_map(seed => answers_on(city, scenario, 5, 6, seed))
  expect (answers.count(answer => answer), answers.size) == (189, 210)
  expect answer_for(city, :shared, scenario) == 5
}

// A test's CPU time is a count of steps. A whole evening with the last fleet counts as 55 ms.
test "no step of a search holds the page up for even half an evening's replay" {
  set_time_limit(120s)
  city = City()
  var study = Study(city, :meeting, with_district_points(city))
  while not study.bracket.is_settled() {
    study = tasks.isolated(limits: tasks.Limits { cpu: :total(27ms) }, () => {
      var next = copy study
      _ = next.step()
      next
    })
  }

  expect study.bracket.enough == 29
}

// With so few requests, one refusal more or less often decides a trial.
test "a trial that may stop early has the verdict of one that runs to the end" {
  set_time_limit(120s)
  city = City()
  var scenario = Scenario(city)
  for rate in 1..=30 {
    scenario.requests_per_hour = rate * 2
    for size in 1..=12 {
      var study = Study(city, :shared, scenario)
      study.bracket.too_few = size - 1
      expect (study.narrow().enough == size) == accepts_nine_in_ten(city, scenario, size, 6)
    }
  }
}

test "with no requests one van is enough, and with too many no fleet is" {
  set_time_limit(120s)
  city = City()
  var scenario = Scenario(city)
  scenario.requests_per_hour = 0
  expect answer_for(city, :solo, scenario) == 1
  scenario.requests_per_hour = 2400
  expect answer_for(city, :solo, scenario) == max_fleet + 1
}

test "only the scheme with a walk depends on the meeting points, and all depend on the streets" {
  city = City()
  (plain, with_points) = (Scenario(city), with_district_points(city))
  var with_closure = copy plain
  expect with_closure.toggle_street(100)
  for scheme in Scheme.all {
    terms = scheme.view_of(plain).terms()
    expect (scheme.view_of(with_points).terms() != terms) == (scheme == :meeting)
    expect scheme.view_of(with_closure).terms() != terms
  }
}

// ## The floor

// A counted request, and its rider's times if they were accepted.
data Outcome { door: Int, is_accepted: Bool, walking: Int = 0, waiting: Int = 0, riding: Int = 0 }

// The five evenings, worked out without a Study or a Ledger. Each runs on for a whole hour.
fn outcomes_of(city: City, scenario: Scenario, size: FleetSize, seats: Size) -> List<Outcome> {
  [7, 8, 9, 10, 11].flat_map(seed => {
    var service = Service(city, scenario, size, seats: seats, seed: seed)
    var offers = List<(Journey, Bool)>(), stops = Map<(Int, Errand), Int>()
    for second in 1..=8100 + 3600 {
      for event in service.tick() {
        if event is :served(_, stop) { stops[(stop.rider, stop.errand)] = second }
        if event is :offered(journey, _, winner) and 900 < second <= 8100 {
          offers.push((journey, winner is not none))
        }
      }
    }

    offers.map(((journey, is_accepted)) => {
      (door, rider) = (journey.request.from, journey.trip.rider)
      if not is_accepted { return Outcome { door, is_accepted } }
      (some(boarded), some(left)) = (stops.get((rider, :pick_up)), stops.get((rider, :drop_off)))
        else panic("rider {rider} is still under way")
      (first, last) = (Int(journey.first_walk.seconds), Int(journey.last_walk.seconds))
      waiting = boarded - (journey.asked_at + first)
      Outcome { door, is_accepted, walking: first + last, waiting, riding: left - boarded }
    })
  })
}

// The requests accepted and the requests made, in each area.
fn shares_of(outcomes: [Outcome], walks: Routes) -> List<(Int, Int)> {
  var shares = List.filled(7, (0, 0))
  for outcome in outcomes {
    middles = [164, 199, 60, 48, 291, 257]
    edit share = shares[middles.find_where(it => walks.seconds(outcome.door, it) <= 300) else 6]
    if outcome.is_accepted { share.0 += 1 }
    share.1 += 1
  }

  shares
}

fn passes(outcomes: [Outcome], walks: Routes, floor: Int) -> Bool {
  outcomes.count(outcome => outcome.is_accepted) * 10 >= outcomes.size * 9
    and shares_of(outcomes, walks).all(((served, asked)) => served * 100 >= asked * floor)
}

test "a higher floor takes more vans" {
  set_time_limit(120s)
  city = City()
  (floor, fleets) =
    each((75, [47, 36, 29]), (80, [47, 36, 30]), (85, [49, 37, 33]), (90, [52, 45, 35]))
  scenario = with_district_points(city)
  expect Scheme.all.map(scheme => answer_for(city, scheme, scenario, floor: floor)) == fleets
}

test "from door to door, 45 vans give Downtown 90%, although 46 to 49 don't" {
  set_time_limit(120s)
  city = City()
  scenario = Scenario(city)
  for size in 45..=49 {
    var study = Study(city, :shared, scenario, floor: 90)
    study.bracket.too_few = size - 1
    expect (study.narrow().enough == size) == (size == 45)
  }

  downtown = [45, 49].map(size => {
    shares_of(outcomes_of(city, scenario, size, 6), scenario.walks.value)[0]
  })

  expect downtown == [(798, 879), (791, 879)]
}

// With so few requests, some areas have none, and many get exactly the floor.
test "at every floor, the answer is the smallest fleet that a plain count passes" {
  set_time_limit(120s)
  city = City()
  var scenario = with_district_points(city)
  scenario.requests_per_hour = each(1, 4, 10, 22)
  outcomes = List.filled_by(20, fewer => outcomes_of(city, scenario, fewer + 1, 6))
  for floor in 0..=100 by 5 {
    fewer = outcomes.find_where(it => passes(it, scenario.walks.value, floor))
      else panic("twenty vans would do")
    expect (floor, answer_for(city, :meeting, scenario, floor: floor)) == (floor, fewer + 1)
  }
}
