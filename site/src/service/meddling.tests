// Everything that a planner can do, for tests to generate.
import ../city/city { City }
import ../rules/routes { Corner }
import ./scenario { Percent, Scenario, WalkMinutes }
import ./service { FleetSize, Seats, Service }

pub type AnyCorner = Int where 0 <= it < 339
pub type AnyStreet = Int where 0 <= it < 625
pub type RequestsPerHour = Int where 50 <= it <= 900

// A u8 picks one of the points, vans or closed streets that there are. Few streets are in use at
// once, so `block_van` closes the one that a van is about to take.
pub type Meddling =
  | add_point(AnyCorner)
  | move_point(u8, AnyCorner)
  | remove_point(u8)
  | toggle_street(AnyStreet)
  | block_van(u8)
  | reopen_street(u8)
  | resize(FleetSize)
  | seats(Seats)
  | detour(Percent)
  | longest_walk(WalkMinutes)
  | demand(RequestsPerHour)
  | crowd(AnyCorner)

pub type Meddlings = List<Meddling> where it.size <= 12

// What the planner has decided. The service hasn't been told yet.
pub data Decision { scenario: Scenario, fleet_size: FleetSize, seats: Seats, crowd: Corner? = none }

pub fn Meddling.decide(self, service: Service, city: City) -> Decision {
  var scenario = copy service.scenario, fleet_size = service.fleet_size, crowd: Corner? = none
  var seats: Seats = service.seats
  (points, closed) = (scenario.points.size, scenario.closed.size)
  match self {
    :add_point(corner) => scenario.points.push(corner)
    :move_point(pick, corner) => if points > 0 { scenario.points[Int(pick) % points] = corner }
    :remove_point(pick) => if points > 0 { scenario.points.remove(Int(pick) % points) }
    :toggle_street(street) => _ = scenario.toggle_street(street)
    :block_van(pick) => if next_street(service, city, Int(pick) % service.vans.size)
        is some(street) {
      _ = scenario.toggle_street(street)
    }
    :reopen_street(pick) => if closed > 0 {
      expect scenario.toggle_street(service.scenario.closed[Int(pick) % closed])
    }
    :resize(size) => fleet_size = size
    :seats(count) => seats = count
    :detour(percent) => scenario.detour_percent = percent
    :longest_walk(minutes) => scenario.walk_minutes = minutes
    :demand(requests) => scenario.requests_per_hour = requests
    :crowd(venue) => crowd = venue
  }

  Decision { scenario, fleet_size, seats, crowd }
}

fn next_street(service: Service, city: City, number: Size) -> Size? {
  van = service.vans[number]
  (here, goal) = (van.spot.corner, van.goal(none))
  if here == goal {
    none
  } else {
    city.street_between(here, van.routes.value.first_leg(here, goal).to)
  }
}

test "any corner and any street can be generated" {
  city = City()
  expect (city.corners.size, city.streets.size) == (339, 625)
}
