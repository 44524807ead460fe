// What the planner has decided.
import ../city/city { City }
import ../city/layout { District }
import ../service/scenario { Percent, Scenario, WalkMinutes }
import ../service/service { FleetSize }

pub var city = City()
pub var scenario = opening_scenario(@city)
pub var fleet_size: FleetSize = 30

// The page opens with a meeting point in each district, which leaves plenty to improve on.
pub fn opening_scenario(island: City) -> Scenario {
  var opening = Scenario(island)
  opening.points = District.all.map(district => island.nearest_corner(district.center.place()))
  opening
}

pub fn set_fleet_size(size: FleetSize) { @fleet_size = size }

pub fn set_detour(percent: Percent) { @scenario.detour_percent = percent }

pub fn set_longest_walk(minutes: WalkMinutes) { @scenario.walk_minutes = minutes }

pub fn set_demand(requests_per_hour: Int) { @scenario.requests_per_hour = requests_per_hour }
