// The planner's decisions, as the browser keeps them. Corners and streets are known by their
// positions in the city, so a new layout would need a new name to save them under.
import json { Json }
import ../city/city { City }
import ../city/layout { District }
import ../rules/routes { Corner }
import ../service/scenario { Percent, Scenario, WalkMinutes }
import ../service/service { FleetSize, Seats }

pub type RequestsPerHour = Int where 50 <= it <= 900

pub data Draft {
  points: List<Corner>,
  closed: List<Size>,
  fleet_size: FleetSize,
  walk_minutes: WalkMinutes,
  detour_percent: Percent,
  requests_per_hour: RequestsPerHour,
  floor_percent: Percent = 0,
  seats: Seats = 6,
}

Draft is Json

// The page opens with a meeting point in each district, which leaves plenty to improve on.
pub fn Draft.opening(city: City) -> Draft {
  Draft {
    points: District.all.map(district => city.middle_of(district)),
    closed: [],
    fleet_size: 30,
    walk_minutes: 4,
    detour_percent: 50,
    requests_per_hour: 450,
    floor_percent: 0,
    seats: 6,
  }
}

// Adds all but the closures, which are slow to work out, to a scenario. Saved text can be changed
// by hand, so points that aren't on the map are left out.
pub fn Draft.laid_over(self, streets: Scenario) -> Scenario {
  claim (result.walk_minutes, result.detour_percent) == (@walk_minutes, @detour_percent)
  claim result.requests_per_hour == @requests_per_hour and result.closed == streets.closed
  claim every point: Corner {
    result.points.has(point) == (@points.has(point) and point < streets.routes.value.corner_count)
  }

  var scenario = copy streets
  scenario.points = @points.filter(point => point < streets.routes.value.corner_count)
  scenario.walk_minutes = @walk_minutes
  scenario.detour_percent = @detour_percent
  scenario.requests_per_hour = @requests_per_hour
  scenario
}

// If saved closures can't be made, every street stays open.
pub fn with_closures(all_open: Scenario, closed: List<Size>) -> Scenario {
  var scenario = copy all_open
  _ = scenario.close_only(closed)
  scenario
}

// The order in which points were placed, or streets were closed, is no part of a plan.
pub fn Draft.is_same_as(self, other: Draft) -> Bool {
  claim result
    == (Draft { ..self, points: [], closed: [] } == Draft { ..other, points: [], closed: [] }
      and (every point: Corner { @points.has(point) == other.points.has(point) })
      and every street: Size { @closed.has(street) == other.closed.has(street) })

  not @differences(other).has(true)
}

// Whether each part of the plan differs.
pub fn Draft.differences(self, other: Draft) -> List<Bool> {
  [
    not have_same_items(@points, other.points),
    not have_same_items(@closed, other.closed),
    @fleet_size != other.fleet_size,
    @walk_minutes != other.walk_minutes,
    @detour_percent != other.detour_percent,
    @requests_per_hour != other.requests_per_hour,
    @floor_percent != other.floor_percent,
    @seats != other.seats,
  ]
}

fn have_same_items<T: Equal>(these: [T], those: [T]) -> Bool {
  these.all(item => those.has(item)) and those.all(item => these.has(item))
}
