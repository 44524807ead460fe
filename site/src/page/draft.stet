// The planner's decisions, as the browser keeps them. Corners and streets are known by their
// positions in the city, so a new layout would need a new name to save them under.
import json { Json }
import ../city/city { City }
import ../city/layout { District }
import ../rules/routes { Corner }
import ../service/scenario { Percent, Scenario, WalkMinutes }
import ../service/service { FleetSize, Seats }

pub type RequestsPerHour = Int where 50 <= it <= 900

// `floor_percent` and `seats` came later than the rest. Their defaults are what let a plan that was
// saved without them open, so they can't change, and any new field needs one too.
pub data Draft {
  points: List<Corner>,
  closed: List<Size>,
  fleet_size: FleetSize,
  walk_minutes: WalkMinutes,
  detour_percent: Percent,
  requests_per_hour: RequestsPerHour,
  floor_percent: Percent = 0,
  seats: Seats = 6,
}

Draft is Json

// The page opens with a meeting point in each district, which leaves plenty to improve on.
pub fn Draft.opening(city: City) -> Draft {
  Draft {
    points: District.all.map(district => city.middle_of(district)),
    closed: [],
    fleet_size: 30,
    walk_minutes: 4,
    detour_percent: 50,
    requests_per_hour: 450,
    floor_percent: 0,
    seats: 6,
  }
}

// Adds all but the closures, which are slow to work out, to a scenario. Saved text can be changed
// by hand, so points that aren't on the map are left out.
pub fn Draft.laid_over(self, streets: Scenario) -> Scenario {
  claim (result.walk_minutes, result.detour_percent) == (@walk_minutes, @detour_percent)
  claim result.requests_per_hour == @requests_per_hour and result.closed == streets.closed
  claim every point: Corner {
    result.points.has(point) == (@points.has(point) and point < streets.routes.value.corner_count)
  }

  var scenario = copy streets
  scenario.points = @points.filter(point => point < streets.routes.value.corner_count)
  scenario.walk_minutes = @walk_minutes
  scenario.detour_percent = @detour_percent
  scenario.requests_per_hour = @requests_per_hour
  scenario
}

// If saved closures can't be made, every street stays open.
pub fn with_closures(all_open: Scenario, closed: List<Size>) -> Scenario {
  var scenario = copy all_open
  _ = scenario.close_only(closed)
  scenario
}

// ## Comparing plans

// Each slider is one part of a plan. The meeting points are arranged together, so they're one, as
// are the closures.
pub type Part = points | closures | fleet_size | seats | detour | longest_walk | requests | floor

// The order in which points were placed, or streets were closed, makes no difference.
pub fn Draft.differs_in(self, part: Part, other: Draft) -> Bool {
  match part {
    :points => not have_same_items(@points, other.points)
    :closures => not have_same_items(@closed, other.closed)
    :fleet_size => @fleet_size != other.fleet_size
    :seats => @seats != other.seats
    :detour => @detour_percent != other.detour_percent
    :longest_walk => @walk_minutes != other.walk_minutes
    :requests => @requests_per_hour != other.requests_per_hour
    :floor => @floor_percent != other.floor_percent
  }
}

pub fn Draft.is_same_as(self, other: Draft) -> Bool {
  // A field that no part covers would break this.
  claim result
    == (Draft { ..self, points: [], closed: [] } == Draft { ..other, points: [], closed: [] }
      and (every point: Corner { @points.has(point) == other.points.has(point) })
      and every street: Size { @closed.has(street) == other.closed.has(street) })

  not Part.all.any(part => @differs_in(part, other))
}

fn have_same_items<T: Equal>(these: [T], those: [T]) -> Bool {
  these.all(item => those.has(item)) and those.all(item => these.has(item))
}
