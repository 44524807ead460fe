import ../city/layout { District }

fn with_district_points(city: City) -> Scenario {
  var scenario = Scenario(city)
  for district in District.all {
    scenario.points.push(city.nearest_corner(district.center.place()))
  }

  scenario
}

fn finished(city: City, scheme: Scheme, scenario: Scenario) -> Study {
  var study = Study(city, scheme, scenario)
  study.work(city, 7 * trial_seconds)
  expect study.bracket.is_settled()
  study
}

// Counts the requests again, without a Study or a Tally.
fn accepts_nine_in_ten(city: City, scenario: Scenario, size: FleetSize) -> Bool {
  var service = Service(city, scenario, size, seed: study_seed), answers = List<Bool>()
  for second in 1..=trial_seconds {
    for event in service.tick() {
      if event is :offered(_, _, winner) and second > 900 { answers.push(winner is not none) }
    }
  }

  answers.count(answer => answer) * 10 >= answers.size * 9
}

test "sharing saves vans, and a walk saves more" {
  set_time_limit(120s)
  city = City()
  scenario = with_district_points(city)
  [solo, shared, meeting] = Scheme.all.map(
    scheme => finished(city, scheme, scenario).bracket.enough
  ) else panic("there are three schemes")
  expect meeting < shared < solo <= max_fleet
}

test "the answer is enough, and one van fewer isn't" {
  set_time_limit(120s)
  city = City()
  scenario = with_district_points(city)
  answer = finished(city, :meeting, scenario).bracket.enough
  expect accepts_nine_in_ten(city, scenario, answer)
  expect not accepts_nine_in_ten(city, scenario, answer - 1)
}

test "a study only starts over for a change that matters to it" {
  city = City()
  var scenario = Scenario(city)
  var shared = Study(city, :shared, scenario), meeting = Study(city, :meeting, scenario)
  shared.work(city, 10)
  meeting.work(city, 10)

  scenario.points.push(40)
  shared.follow(city, scenario)
  meeting.follow(city, scenario)
  expect (shared.trial.clock, meeting.trial.clock) == (10, 0)

  expect scenario.toggle_street(city, 100)
  shared.follow(city, scenario)
  expect shared.trial.clock == 0
}
