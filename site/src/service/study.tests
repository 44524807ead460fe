import shading { vec2 }
import tasks
import ../city/layout { District }

fn with_district_points(city: City) -> Scenario {
  var scenario = Scenario(city)
  for district in District.all {
    scenario.points.push(city.nearest_corner(district.center.place()))
  }

  scenario
}

fn answer_for(city: City, scheme: Scheme, scenario: Scenario) -> Int {
  var study = Study(city, scheme, scenario)
  for _ in 0..max_fleet { _ = study.narrow() }
  expect study.bracket.is_settled()
  study.bracket.enough
}

// Whether each counted request of a whole evening is accepted, worked out without a Study.
fn answers_on(
  city: City,
  scenario: Scenario,
  size: FleetSize,
  seats: Size,
  seed: Int,
) -> List<Bool> {
  var service = Service(city, scenario, size, seats: seats, seed: seed)
  var answers = List<Bool>()
  for second in 1..=8100 {
    for event in service.tick() {
      if event is :offered(_, _, winner) and second > 900 { answers.push(winner is not none) }
    }
  }

  answers
}

fn accepted(city: City, scenario: Scenario, size: FleetSize, seats: Size) -> List<Int> {
  [7, 8, 9, 10, 11].map(
    seed => answers_on(city, scenario, size, seats, seed).count(answer => answer)
  )
}

fn accepts_nine_in_ten(city: City, scenario: Scenario, size: FleetSize, seats: Size) -> Bool {
  answers = [7, 8, 9, 10, 11].flat_map(seed => answers_on(city, scenario, size, seats, seed))
  answers.count(answer => answer) * 10 >= answers.size * 9
}

test "sharing saves vans, and a walk saves more" {
  set_time_limit(120s)
  city = City()
  scenario = with_district_points(city)
  [solo, shared, meeting] = Scheme.all.map(scheme => answer_for(city, scheme, scenario))
    else panic("there are three schemes")
  expect (solo, shared, meeting) == (47, 36, 29)
}

test "the answer is enough, and one van fewer isn't" {
  set_time_limit(120s)
  city = City()
  scenario = with_district_points(city)
  no_points = Scenario(city)
  for (scheme, seen, seats) in [
    (Scheme.solo, no_points, 1),
    (Scheme.shared, no_points, 6),
    (Scheme.meeting, scenario, 6),
  ] {
    answer = answer_for(city, scheme, scenario)
    expect accepts_nine_in_ten(city, seen, answer, seats)
    expect not accepts_nine_in_ten(city, seen, answer - 1, seats)
  }
}

test "the answer is the smallest fleet that's enough, even where a larger one isn't" {
  set_time_limit(120s)
  city = City()
  var scenario = Scenario(city)
  scenario.detour_percent = 0
  for bridge in [vec2(-140, 128), vec2(-45, 745)] {
    expect scenario.toggle_street(city.nearest_street(bridge))
  }

  for (size, total) in [(46, 3987), (52, 4035), (53, 4006)] {
    expect accepted(city, scenario, size, 6).sum() == total
  }

  expect answer_for(city, :shared, scenario) == 52
}

test "the opening plan's fleets accept 4,020 of the 4,466 requests, and one van fewer doesn't" {
  set_time_limit(120s)
  city = City()
  (scenario, no_points) = (with_district_points(city), Scenario(city))
  var study = Study(city, :meeting, scenario)
  _ = study.narrow()
  expect study.requests == [902, 901, 874, 905, 884]
  expect [47, 46].map(size => accepted(city, no_points, size, 1).sum()) == [4076, 4006]
  expect [36, 35].map(size => accepted(city, no_points, size, 6).sum()) == [4025, 3991]
  expect accepted(city, scenario, 29, 6) == [815, 809, 782, 837, 783]
  expect accepted(city, scenario, 28, 6).sum() == 3948
}

test "exactly 90% is enough" {
  city = City()
  var scenario = Scenario(city)
  scenario.requests_per_hour = 22
  answers = [7, 8, 9, 10, 11].flat_map(seed => answers_on(city, scenario, 5, 6, seed))
  expect (answers.count(answer => answer), answers.size) == (189, 210)
  expect answer_for(city, :shared, scenario) == 5
}

// A test's CPU time is a count of steps. A whole evening with the last fleet counts as 55 ms.
test "no step of a search holds the page up for even half an evening's replay" {
  set_time_limit(120s)
  city = City()
  var study = Study(city, :meeting, with_district_points(city))
  while not study.bracket.is_settled() {
    study = tasks.isolated(limits: tasks.Limits { cpu: :total(27ms) }, () => {
      var next = copy study
      _ = next.step()
      next
    })
  }

  expect study.bracket.enough == 29
}

// With so few requests, one refusal more or less often decides a trial.
test "a trial that may stop early has the verdict of one that runs to the end" {
  set_time_limit(120s)
  city = City()
  var scenario = Scenario(city)
  for rate in 1..=30 {
    scenario.requests_per_hour = rate * 2
    for size in 1..=12 {
      var study = Study(city, :shared, scenario)
      study.bracket.too_few = size - 1
      expect (study.narrow().enough == size) == accepts_nine_in_ten(city, scenario, size, 6)
    }
  }
}

test "with no requests one van is enough, and with too many no fleet is" {
  set_time_limit(120s)
  city = City()
  var scenario = Scenario(city)
  scenario.requests_per_hour = 0
  expect answer_for(city, :solo, scenario) == 1
  scenario.requests_per_hour = 2400
  expect answer_for(city, :solo, scenario) == max_fleet + 1
}

test "only the scheme with a walk depends on the meeting points, and all depend on the streets" {
  city = City()
  (plain, with_points) = (Scenario(city), with_district_points(city))
  var with_closure = copy plain
  expect with_closure.toggle_street(100)
  for scheme in Scheme.all {
    terms = scheme.view_of(plain).terms()
    expect (scheme.view_of(with_points).terms() != terms) == (scheme == :meeting)
    expect scheme.view_of(with_closure).terms() != terms
  }
}
