// Made-up requests. They depend on the seed and the rate alone, so that two fleets can be given the
// very same day.
import random
import shading { Vec2 }
import ../city/city { City }
import ../city/layout
import ../rules/routes { Corner }

// Nobody calls a van to go less far than this.
const shortest_meters: F32 = 900

pub data Request { from: Corner, to: Corner }

pub type Demand { rng: random.Rng, corners: List<Vec2>, weights: List<F64> }

pub fn Demand.new(city: City, seed: Int) -> Demand {
  weights = city.corners.map(at => F64(layout.bustle(at)))
  Demand { rng: random.new(seed), corners: city.corners, weights }
}

// Call this once for each second.
pub fn Demand.next(edit self, requests_per_hour: Int) -> Request? {
  if @rng.below(3600) >= requests_per_hour { return none }
  @leaving(@any_corner())
}

pub fn Demand.leaving(edit self, from: Corner) -> Request {
  loop {
    to = @any_corner()
    if (@corners[to] - @corners[from]).length() >= shortest_meters { return Request { from, to } }
  }
}

fn Demand.any_corner(edit self) -> Corner {
  @rng.weighted(@weights) else panic("every corner has some weight")
}
