// The scenarios that tests start from.
import ../city/city { City }
import ../page/draft { Draft }
import ./scenario { Percent, Scenario }

// The plan that the page opens with, which has a meeting point in each district.
pub fn opening_scenario(city: City) -> Scenario { Draft.opening(city).laid_over(Scenario(city)) }

// Nobody asks for a ride here, so the only riders are those that a test hails.
pub fn without_requests(city: City, detour_percent: Percent = 50) -> Scenario {
  var scenario = Scenario(city)
  (scenario.requests_per_hour, scenario.detour_percent) = (0, detour_percent)
  scenario
}
