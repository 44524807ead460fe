// The closures, meeting points, walk, detour and demand that the vans work to, and what they mean
// for a rider. The size of the fleet, its seats and the floor are no part of a scenario.
import ../city/city { City }
import ../rules/insertion { Trip }
import ../rules/plan
import ../rules/routes { Corner, Link, Routes, are_the_open }
import ./demand { Request }
import ./meeting { Walk }

// How long a rider will stand at the curb.
pub const patience_seconds = 300

pub type Percent = Int where 0 <= it <= 100
pub type WalkMinutes = Int where 0 <= it <= 5

// `streets` are all of the city's, open or not, and `closed` has positions among them.
pub type Scenario {
  pub readonly walks: Frozen<Routes>,
  pub readonly routes: Frozen<Routes>,
  pub readonly streets: Frozen<List<Link>>,
  pub readonly closed: List<Size> = [],
  pub points: List<Corner> = [],
  pub walk_minutes: WalkMinutes = 4,
  pub detour_percent: Percent = 50,
  pub requests_per_hour: Int = 450,
}
  // The vans' map has every open street, and no closed one.
  claim are_the_open(@routes.value.links, @streets.value, @closed)
  // Vans and walkers alike have a way to every corner.
  claim @routes.value.is_complete() and @walks.value.is_complete()

pub fn Scenario.new(city: City) -> Scenario {
  claim result.streets.value == city.driving_links() and result.closed.is_empty()
  claim result.routes.value.corner_count == city.corners.size
  claim identical(result.walks.value, city.walking_routes())

  streets = city.driving_links()
  routes = Routes.avoiding([], city.corners.size, streets) else panic("the city is in one piece")
  Scenario {
    walks: Frozen.of(city.walking_routes()),
    routes: Frozen.of(routes),
    streets: Frozen.of(streets),
  }
}

// Closes a street, or opens it again. Returns false, and does nothing, if that would cut part of
// the city off.
pub fn Scenario.toggle_street(edit self, street: Size) -> Bool {
  claim if not result { identical(self, old self) }
  claim identical(self, Scenario { ..old self, closed: @closed, routes: @routes })
  claim @routes.value.corner_count == old @routes.value.corner_count
  claim every other: Size {
    (@closed.has(other) != (old @closed).has(other)) == (result and other == street)
  }

  closed = if @closed.has(street) {
    @closed.filter(other => other != street)
  } else {
    @closed + [street]
  }

  @close_only(closed)
}

// Closes just these streets. Returns false, and does nothing, if one of them isn't in the city, or
// if they'd cut part of it off.
pub fn Scenario.close_only(edit self, closed: List<Size>) -> Bool {
  claim if result { @closed == closed } else { identical(self, old self) }
  claim identical(self, Scenario { ..old self, closed: @closed, routes: @routes })
  claim @routes.value.corner_count == old @routes.value.corner_count

  if closed.any(street => street >= @streets.value.size) { return false }
  routes = Routes.avoiding(closed, @routes.value.corner_count, @streets.value) else return false
  (@closed, @routes) = (closed, Frozen.of(routes))
  true
}

// A scenario without its routes, which follow from the rest and are slow to compare.
pub data Terms {
  closed: List<Size>,
  points: List<Corner>,
  walk_minutes: Int,
  detour_percent: Int,
  requests_per_hour: Int,
}

// The map and the panel only hear of a change if it shows here, so nothing may be left out.
pub fn Scenario.terms(self) -> Terms {
  claim (result.closed, result.points) == (@closed, @points)
  claim (result.walk_minutes, result.detour_percent) == (@walk_minutes, @detour_percent)
  claim result.requests_per_hour == @requests_per_hour

  Terms {
    closed: @closed,
    points: @points,
    walk_minutes: @walk_minutes,
    detour_percent: @detour_percent,
    requests_per_hour: @requests_per_hour,
  }
}

pub fn Scenario.walk_from(self, door: Corner) -> Walk {
  meeting.walk_from(door, @points, @walks.value, @walk_minutes * 60)
}

// A request, with the walk at each end of it and the trip that the vans are asked to make.
pub data Journey { request: Request, asked_at: Int, first_walk: Walk, last_walk: Walk, trip: Trip }

// The promise allows for five minutes at the curb, and then for the direct ride plus the detour.
// This has README.md's numbers, so that it would catch a slip in a constant.
pub spec fn Scenario.would_promise(self, journey: Journey) -> Bool {
  (request, trip, limit) = (journey.request, journey.trip, @walk_minutes * 60)
  direct = @routes.value.seconds(trip.from, trip.to) + 30
  meeting.is_right(journey.first_walk, request.from, @points, @walks.value, limit)
    and meeting.is_right(journey.last_walk, request.to, @points, @walks.value, limit)
    and (trip.from, trip.to) == (journey.first_walk.curb, journey.last_walk.curb)
    and trip.ready_at == journey.asked_at + journey.first_walk.seconds
    and trip.board_by == trip.ready_at + 5 * 60
    and trip.arrive_by == trip.board_by + direct + direct * @detour_percent / 100
}

pub fn Scenario.journey(self, rider: Int, request: Request, now: Int) -> Journey {
  claim (result.trip.rider, result.request, result.asked_at) == (rider, request, now)
  claim @would_promise(result)

  // No promise is hopeless. A van that picks the rider up at the last moment can still be on time.
  spec pickup = result.trip.pickup()
  claim plan.is_on_time(@routes.value, pickup.spot(), pickup.due, [pickup, result.trip.drop_off()])

  (first_walk, last_walk) = (@walk_from(request.from), @walk_from(request.to))
  (from, to) = (first_walk.curb, last_walk.curb)
  direct = @routes.value.seconds(from, to) + plan.halt_seconds
  ready_at = now + first_walk.seconds
  board_by = ready_at + patience_seconds
  arrive_by = board_by + direct * (100 + @detour_percent) / 100
  trip = Trip { rider, from, to, ready_at, board_by, arrive_by }
  Journey { request, asked_at: now, first_walk, last_walk, trip }
}

// How the planner arrived at their meeting points makes no difference to any rider.
pub proof fn order_changes_no_journey(
  scenario: Scenario,
  other: Scenario,
  rider: Int,
  request: Request,
  now: Int,
) {
  require identical(other, Scenario { ..scenario, points: other.points })
  require every point: Corner { scenario.points.has(point) == other.points.has(point) }
  claim scenario.journey(rider, request, now) == other.journey(rider, request, now)
}
