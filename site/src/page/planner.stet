// What the planner has decided.
import ../city/city { City }
import ../city/layout { District }
import ../rules/routes { Corner }
import ../service/scenario { Percent, Scenario, WalkMinutes }
import ../service/service { FleetSize }

pub var city = City()
pub var scenario = opening_scenario(@city)
pub var fleet_size: FleetSize = 30

// The page opens with a meeting point in each district, which leaves plenty to improve on.
pub fn opening_scenario(island: City) -> Scenario {
  var opening = Scenario(island)
  opening.points = District.all.map(district => island.nearest_corner(district.center.place()))
  opening
}

pub fn set_fleet_size(size: FleetSize) { @fleet_size = size }

pub fn set_detour(percent: Percent) { @scenario.detour_percent = percent }

pub fn set_longest_walk(minutes: WalkMinutes) { @scenario.walk_minutes = minutes }

pub fn set_demand(requests_per_hour: Int) { @scenario.requests_per_hour = requests_per_hour }

// ## Meeting points

pub fn toggle_point(corner: Corner) {
  if @scenario.points.has(corner) {
    @scenario.points.retain(point => point != corner)
  } else {
    @scenario.points.push(corner)
  }
}

// Returns false, and does nothing, if there's a point there already.
pub fn move_point(from: Corner, to: Corner) -> Bool {
  if @scenario.points.has(to) { return false }
  @scenario.points = @scenario.points.map(point => if point == from { to } else { point })
  true
}

pub fn clear_points() { @scenario.points = [] }

// Puts a point at about every third corner of each avenue.
pub fn line_avenues() {
  var points = List<Corner>()
  for street in @city.streets {
    is_crowded = points.any(point => @scenario.walks.value.seconds(point, street.b) < 230)
    if street.road == :avenue and not is_crowded { points.push(street.b) }
  }

  @scenario.points = points
}

// ## Streets

// Returns false, and does nothing, if closing the street would cut part of the city off.
pub fn toggle_street(street: Size) -> Bool { @scenario.toggle_street(street) }
