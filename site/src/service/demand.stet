// Made-up requests. They depend on the seed and the rate alone, so that two fleets can be given the
// very same evening.
import random
import shading { Vec2 }
import ../city/city { City }
import ../city/layout
import ../rules/routes { Corner }

// Nobody calls a van to go less far than this.
const shortest_meters: F32 = 900

// No run of luck may keep a search from ending. From any door, at least two draws in five are far
// enough, so in practice this many are never needed.
const most_draws = 1000

pub data Request { from: Corner, to: Corner }

pub type Demand { rng: random.Rng, corners: List<Vec2>, weights: List<F64> }

pub fn Demand.new(city: City, seed: Int) -> Demand {
  weights = city.corners.map(at => F64(layout.bustle(at)))
  Demand { rng: random.new(seed), corners: city.corners, weights }
}

// Call this once for each second.
pub fn Demand.next(edit self, requests_per_hour: Int) -> Request? {
  if @rng.below(3600) >= requests_per_hour { return none }
  @leaving(@any_corner())
}

pub fn Demand.leaving(edit self, from: Corner) -> Request {
  claim terminates

  for _ in 0..most_draws {
    to = @any_corner()
    if @meters(from, to) >= shortest_meters { return Request { from, to } }
  }

  Request { from, to: @farthest_from(from) }
}

fn Demand.meters(self, from: Corner, to: Corner) -> F32 { (@corners[to] - @corners[from]).length() }

fn Demand.farthest_from(self, from: Corner) -> Corner {
  var farthest = from
  for to in 0..@corners.size {
    if @meters(from, to) > @meters(from, farthest) { farthest = to }
  }

  farthest
}

fn Demand.any_corner(edit self) -> Corner {
  @rng.weighted(@weights) else panic("every corner has some weight")
}
