// The service, and all that's drawn of it. The service moves in whole seconds, and the picture
// trails it by up to one, so that it can glide from each to the next.
import ./city/city { City }
import ./scene/dyes { Dye, Skein, dye_count }
import ./scene/ropes { Ropes }
import ./scene/smoke { Smoke }
import ./scene/vans { Body }
import ./service/scenario { Scenario }
import ./service/service { Event, FleetSize, Service }

// The city has been running for this long when the page opens.
const head_start_seconds = 25 * 60

pub type World {
  pub readonly city: City,
  pub readonly service: Service,
  pub readonly bodies: List<Body> = [],
  pub readonly ropes: Ropes = Ropes(),
  pub readonly smoke: Smoke = Smoke(),
  pub readonly part: F32 = 0,
}

pub fn World.new(city: City, scenario: Scenario, fleet_size: FleetSize) -> World {
  var world = World { city, service: Service(city, scenario, fleet_size) }
  world.advance(F32(head_start_seconds))
  world
}

// The time that the picture shows.
pub fn World.now(self) -> F32 { F32(@service.clock - 1) + @part }

pub fn World.advance(edit self, seconds: F32) {
  @part += seconds
  while @part >= 1 {
    @part -= 1
    @tick()
  }
}

fn World.tick(edit self) {
  for number in @bodies.size..@service.vans.size {
    @bodies.push(Body(@city.corners[@service.vans[number].spot.corner], number))
  }

  for event in @service.tick() { @show(event) }
  for number, edit body in @bodies {
    is_working = number < @service.fleet_size or not @service.vans[number].stops.is_empty()
    body.follow(@service.clock, is_working)
    @ropes.pay_out(number, body.pose, Skein.of(body.riders), F32(@service.clock))
    if body.riders.is_empty() { @smoke.puff(body.pose.at, body.speed(), F32(@service.clock)) }
  }

  @ropes.forget_faded(@now())
  @smoke.forget_faded(@now())
}

fn World.show(edit self, event: Event) {
  match event {
    :offered(_, _, _) => {}
    :drove(van, from, to, seconds, _) => {
      @bodies[van].set_off(@city.corners[from], @city.corners[to], @service.clock, seconds)
    }
    :served(van, stop) => {
      @ropes.tie_off(van)
      dye: Dye = stop.rider % dye_count
      edit riders = @bodies[van].riders
      if stop.errand == :pick_up {
        riders.push(dye)
      } else if riders.find(dye) is some(seat) {
        riders.remove(seat)
      }
    }
  }
}
