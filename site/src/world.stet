// The service, and all that's drawn of it. The service moves in whole seconds, and the picture
// trails it by up to one, so that it can glide from each to the next.
import shading { Vec2 }
import ./city/city { City }
import ./rules/plan { Stop }
import ./rules/routes { Corner }
import ./scene/dyes { Skein }
import ./scene/riders { Rider, choose_dye }
import ./scene/ropes { Ropes }
import ./scene/signs { Signs }
import ./scene/smoke { Smoke }
import ./scene/vans { Body }
import ./service/scenario { Journey, Scenario }
import ./service/service { Event, FleetSize, Seats, Service }
import ./service/tally { Logbook }

// The city has been running for this long when the page opens.
const head_start_seconds = 25 * 60

const crowd_size = 18
const crowd_meters: F32 = 200

// Someone in a crowd, who will ask for a ride from `door`.
data Guest { venue: Corner, door: Corner }

// There's a body for each van, and `riders` are found by their numbers. `part` is how much of the
// latest second has been shown, and `crowd` has the people who are about to ask for a ride.
pub type World {
  pub readonly city: City,
  pub readonly service: Service,
  pub readonly signs: Signs,
  pub readonly logbook: Logbook = Logbook(),
  pub readonly bodies: List<Body> = [],
  pub readonly riders: Map<Int, Rider> = Map(),
  pub readonly ropes: Ropes = Ropes(),
  pub readonly smoke: Smoke = Smoke(),
  pub readonly part: F32 = 0,
  crowd: Deque<Guest> = Deque(),
}

pub fn World.new(city: City, scenario: Scenario, fleet_size: FleetSize, seats: Seats) -> World {
  var world = World {
    city,
    service: Service(city, scenario, fleet_size, seats: seats),
    signs: Signs.of(city, scenario),
  }

  world.obey(scenario, fleet_size, seats)
  world.advance(F32(head_start_seconds))
  world
}

// The time that the picture shows.
pub fn World.now(self) -> F32 { F32(@service.clock - 1) + @part }

pub fn World.place_of(self, van: Size) -> Vec2 { @bodies[van].pose_at(@part).at }

pub fn World.van_near(self, at: Vec2) -> Size? {
  var nearest: Size? = none, shortest = F32.infinity()
  for number, body in @bodies {
    distance = (body.pose.at - at).length()
    if body.presence > 0 and distance < shortest { (nearest, shortest) = (number, distance) }
  }

  nearest
}

// Brings the service into line with what the planner has decided.
pub fn World.obey(edit self, scenario: Scenario, fleet_size: FleetSize, seats: Seats) {
  claim @service.scenario.terms() == scenario.terms() and @service.fleet_size == fleet_size
  claim @service.seats == seats

  // The evening carries on from where it is.
  claim @service.clock == old @service.clock and identical(@part, old @part)
  claim every number, was in old @service.vans {
    @service.vans.get(number) is some(van)
      and (van.spot, van.time, van.stops) == (was.spot, was.time, was.stops)
      and identical(van.aboard, was.aboard)
  }

  if scenario.terms() != @service.scenario.terms() {
    @service.set_scenario(scenario)
    @signs = Signs.of(@city, scenario)
  }

  if seats != @service.seats { @service.set_seats(seats) }
  if fleet_size != @service.fleet_size { @service.set_fleet_size(fleet_size) }
  for number in @bodies.size..@service.vans.size {
    @bodies.push(Body(@city.corners[@service.vans[number].spot.corner], number))
  }
}

// A show lets out, and everyone wants a ride from the corners nearby.
pub fn World.let_out_crowd(edit self, venue: Corner) {
  doors = @city.corners_within(crowd_meters, @city.corners[venue])
  for person in 0..crowd_size {
    @crowd.push_back(Guest { venue, door: doors[person % doors.size] })
  }
}

// How many people have yet to ask, at each corner where a crowd was sent.
pub fn World.crowds(self) -> Map<Corner, Int> {
  var sizes = Map<Corner, Int>()
  for guest in @crowd { sizes.get_or_insert(guest.venue, 0) += 1 }
  sizes
}

pub fn World.advance(edit self, seconds: F32) {
  // While paused, the clock stands still, no van moves and nobody asks for a ride.
  claim if seconds == 0 {
    identical(self, World { ..old self, bodies: @bodies })
      and @bodies.size == old @bodies.size
      and every number, was in old @bodies {
        identical((@bodies[number].before, @bodies[number].pose), (was.before, was.pose))
      }
  }

  // Yet the map has just the vans that are on duty or have a stop to make.
  claim if seconds == 0 {
    every number, body in @bodies {
      is_done = number >= @service.fleet_size and @service.vans.get(number)?.stops.size == 0
      body.presence == if is_done { 0 } else { 1 }
    }
  }

  if seconds == 0 { return @stand_still() }
  @part += seconds
  while @part >= 1 {
    @part -= 1
    @tick()
  }
}

// Vans fade in and out by the city's clock, so while that's stopped they come and go at once.
fn World.stand_still(edit self) {
  for number, edit body in @bodies { body.finish_fading(@service.is_working(number)) }
}

fn World.tick(edit self) {
  @take_in(@service.tick())
  if @crowd.pop_front() is some(guest) { @take_in([@service.hail(guest.door)]) }
  for number, edit body in @bodies {
    body.follow(@service.clock, @service.is_working(number))
    @ropes.pay_out(number, body.pose, Skein.of(body.riders), F32(@service.clock))
    if body.riders.is_empty() { @smoke.puff(body.pose.at, body.speed(), F32(@service.clock)) }
  }

  now = F32(@service.clock - 1)
  @ropes.forget_faded(now)
  @smoke.forget_faded(now)
  @riders.retain((_, rider) => not rider.is_gone(now))
}

fn World.take_in(edit self, events: [Event]) {
  @logbook.count(@service.clock, events)
  for event in events { @show(event) }
}

fn World.show(edit self, event: Event) {
  match event {
    :offered(journey, bidders, winner) => @add_rider(journey, bidders, winner)
    :drove(van, from, to, seconds, _) => {
      @bodies[van].set_off(@city.corners[from], @city.corners[to], @service.clock, seconds)
    }
    :served(van, stop) => @open_doors(van, stop)
  }
}

fn World.add_rider(edit self, journey: Journey, bidders: List<Size>, winner: Size?) {
  stops = if winner is some(van) { @service.vans[van].stops } else { [] }
  dye = choose_dye(journey.trip.rider, stops.filter_map(stop => @riders.get(stop.rider)?.dye))
  walks = @service.scenario.walks
  @riders[journey.trip.rider] = Rider(journey, dye, bidders, winner, @city, walks.value)
}

fn World.open_doors(edit self, van: Size, stop: Stop) {
  edit rider = @riders.get(stop.rider) else panic("a rider stays on the map until they're home")
  edit seated = @bodies[van].riders
  match stop.errand {
    :pick_up => {
      rider.stage = :riding(van)
      seated.push(rider.dye)
    }
    :drop_off => {
      rider.stage = :dropped_off(F32(@service.clock))
      seated.remove(seated.find(rider.dye) else panic("they were picked up"))
    }
  }

  @ropes.tie_off(van)
}
