import shading { vec2 }
import ../city/layout { District }

fn with_district_points(city: City) -> Scenario {
  var scenario = Scenario(city)
  for district in District.all {
    scenario.points.push(city.nearest_corner(district.center.place()))
  }

  scenario
}

fn answer_for(city: City, scheme: Scheme, scenario: Scenario) -> Int {
  var study = Study(city, scheme, scenario)
  for _ in 0..max_fleet { _ = study.narrow() }
  expect study.bracket.is_settled()
  study.bracket.enough
}

// Counts the requests again, to the end of the evening and without a Study.
fn accepts_nine_in_ten(city: City, scenario: Scenario, size: FleetSize, seats: Size) -> Bool {
  var service = Service(city, scenario, size, seats: seats, seed: study_seed)
  var answers = List<Bool>()
  for second in 1..=8100 {
    for event in service.tick() {
      if event is :offered(_, _, winner) and second > 900 { answers.push(winner is not none) }
    }
  }

  answers.count(answer => answer) * 10 >= answers.size * 9
}

test "sharing saves vans, and a walk saves more" {
  set_time_limit(120s)
  city = City()
  scenario = with_district_points(city)
  [solo, shared, meeting] = Scheme.all.map(scheme => answer_for(city, scheme, scenario))
    else panic("there are three schemes")
  expect meeting < shared < solo <= max_fleet
}

test "the answer is enough, and one van fewer isn't" {
  set_time_limit(120s)
  city = City()
  scenario = with_district_points(city)
  no_points = Scenario(city)
  for (scheme, seen, seats) in [
    (Scheme.solo, no_points, 1),
    (Scheme.shared, no_points, 6),
    (Scheme.meeting, scenario, 6),
  ] {
    answer = answer_for(city, scheme, scenario)
    expect accepts_nine_in_ten(city, seen, answer, seats)
    expect not accepts_nine_in_ten(city, seen, answer - 1, seats)
  }
}

test "the answer is the smallest fleet that's enough, even where a larger one isn't" {
  set_time_limit(120s)
  city = City()
  var scenario = Scenario(city)
  scenario.detour_percent = 0
  for bridge in [vec2(-140, 128), vec2(-45, 745)] {
    expect scenario.toggle_street(city.nearest_street(bridge))
  }

  expect accepts_nine_in_ten(city, scenario, 46, 6)
  expect not accepts_nine_in_ten(city, scenario, 60, 6)
  expect answer_for(city, :shared, scenario) == 46
}

// With so few requests, one refusal more or less often decides a trial.
test "a trial that may stop early has the verdict of one that runs to the end" {
  set_time_limit(120s)
  city = City()
  var scenario = Scenario(city)
  for rate in 1..=30 {
    scenario.requests_per_hour = rate * 2
    for size in 1..=12 {
      expect is_enough(size, city, :shared, scenario)
        == accepts_nine_in_ten(city, scenario, size, 6)
    }
  }
}

test "with no requests one van is enough, and with too many no fleet is" {
  set_time_limit(120s)
  city = City()
  var scenario = Scenario(city)
  scenario.requests_per_hour = 0
  expect answer_for(city, :solo, scenario) == 1
  scenario.requests_per_hour = 2400
  expect answer_for(city, :solo, scenario) == max_fleet + 1
}

test "only the scheme with a walk depends on the meeting points, and all depend on the streets" {
  city = City()
  (plain, with_points) = (Scenario(city), with_district_points(city))
  var with_closure = copy plain
  expect with_closure.toggle_street(100)
  for scheme in Scheme.all {
    terms = scheme.view_of(plain).terms()
    expect (scheme.view_of(with_points).terms() != terms) == (scheme == :meeting)
    expect scheme.view_of(with_closure).terms() != terms
  }
}
