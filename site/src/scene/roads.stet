// The streets. They're drawn twice, so that no street's sidewalk crosses another's roadway.
import gpu
import graphics { RenderPass }
import shading { Quad, Rgba, Vec2, abs, exp, fract, round, srgb, vec2 }
import ../city/city { City, distance_to_line }
import ./sight { Sight, facing }

const sidewalk = srgb(0x2e334d)
const side_street = srgb(0x121422)
const avenue = srgb(0x242232)
const lamplight = srgb(0xffb866)
const sidewalk_meters: F32 = 3

pub data Roadway { from: Vec2, to: Vec2, half_width: F32, is_avenue: Bool }

// The avenues come last, so that they run unbroken through their crossings.
pub fn roadways(city: City) -> List<Roadway> {
  city.streets.sorted_by(street => street.road == :avenue).map(street => Roadway {
    from: city.corners[street.a],
    to: city.corners[street.b],
    half_width: street.road.half_width,
    is_avenue: street.road == :avenue,
  })
}

pub fn draw(edit pass: RenderPass, roads: gpu.Buffer<Roadway>, sight: Sight) {
  pass.draw_quads(
    roads,
    :alpha,
    road => road.quad(sight),
    (pixel, road) => {
      sidewalk.with_alpha(sight.cover(road.outside(pixel.position_2d()) - sidewalk_meters))
    },
  )

  pass.draw_quads(
    roads,
    :alpha,
    road => road.quad(sight),
    (pixel, road) => { road.color_at(pixel.position_2d(), sight) },
  )
}

fn Roadway.quad(self, sight: Sight) -> Quad {
  Quad.stroke(@from, @to, @half_width + sidewalk_meters + sight.pixel)
}

fn Roadway.outside(self, at: Vec2) -> F32 { distance_to_line(at, @from, @to) - @half_width }

fn Roadway.color_at(self, at: Vec2, sight: Sight) -> Rgba {
  coverage = sight.cover(@outside(at))
  if not @is_avenue { return side_street.with_alpha(coverage) }

  // The lamps are spaced so that a whole number of them fits between two corners.
  length = (@to - @from).length()
  spacing = length / round(length / 42)
  local = facing(at - @from, (@to - @from) / length)
  from_lamp = vec2((fract(local.x / spacing) - 0.5) * spacing, abs(local.y) - @half_width + 2.5)
  pool = exp(-from_lamp.length() / 6) * 0.09 + sight.cover(from_lamp.length() - 1.1) * 0.5
  dash = sight.cover(max(abs(local.y) - 0.5, abs(from_lamp.x) - 9)) * 0.04
  (avenue + lamplight * (pool + dash)).with_alpha(coverage)
}
