import ../city/city { City }
import ./fixtures { opening_scenario }

test "only the scheme with a walk depends on the meeting points, and all depend on the streets" {
  city = City()
  (plain, with_points) = (Scenario(city), opening_scenario(city))
  var with_closure = copy plain
  expect with_closure.toggle_street(100)
  for scheme in Scheme.all {
    terms = scheme.view_of(plain).terms()
    expect (scheme.view_of(with_points).terms() != terms) == (scheme == :meeting)
    expect scheme.view_of(with_closure).terms() != terms
  }
}

test "the seats are no part of the solo taxis' question" {
  scenario = Scenario(City())
  for scheme in Scheme.all {
    is_same = scheme.question(scenario, 0, 2).gist() == scheme.question(scenario, 0, 6).gist()
    expect is_same == (scheme == :solo)
  }
}
