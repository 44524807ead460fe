// What the planner has decided.
import ../city/city { City }
import ../city/layout { District }
import ../service/scenario { Scenario }
import ../service/service { FleetSize }

pub var city = City()
pub var scenario = opening_scenario(@city)
pub var fleet_size: FleetSize = 30

// The page opens with a meeting point in each district, which leaves plenty to improve on.
pub fn opening_scenario(island: City) -> Scenario {
  var opening = Scenario(island)
  opening.points = District.all.map(district => island.nearest_corner(district.center.place()))
  opening
}
