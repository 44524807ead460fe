// The small, flat shapes that people, signs and hints are drawn with.
import gpu
import graphics { RenderPass }
import math { tau }
import shading { Quad, Rgb, Rgba, Vec2, abs, exp, fract, saturate, smoothstep }
import ../city/city { distance_to_line }
import ./sight { Sight }

// The first seven are round, and the rest are strokes.
pub type Shape = dot | pin | ring | halo | spark | cross | diamond | line | footsteps | barrier

// `radius` grows with the sight's emphasis. `part` is how much of a ring is drawn, or how far a
// spark has burned.
pub data Mark { shape: Shape, from: Vec2, to: Vec2, radius: F32, color: Rgba, part: F32 = 1 }

pub fn round(shape: Shape, at: Vec2, radius: F32, color: Rgba, part: F32 = 1) -> Mark {
  Mark { shape, from: at, to: at, radius, color, part }
}

pub fn add_path(edit marks: List<Mark>, shape: Shape, path: [Vec2], radius: F32, color: Rgba) {
  for step in 1..path.size {
    marks.push(Mark { shape, from: path[step - 1], to: path[step], radius, color })
  }
}

pub fn draw(edit pass: RenderPass, marks: [Mark], sight: Sight) {
  pass.draw_quads(
    gpu.Buffer.of(marks),
    :premultiplied,
    mark => mark.quad(sight),
    (pixel, mark) => { mark.color_at(pixel.position_2d(), sight) * mark.color.a },
  )
}

// The margin leaves room for a shadow.
fn Mark.quad(self, sight: Sight) -> Quad {
  reach = (@radius + 8) * sight.emphasis + sight.pixel
  if (@to - @from).length() < 0.01 {
    Quad.square(@from, reach)
  } else {
    Quad.stroke(@from, @to, reach)
  }
}

// The color is premultiplied, so one with no alpha only adds light.
fn Mark.color_at(self, at: Vec2, full_sight: Sight) -> Rgba {
  sight = Sight { ..full_sight, pixel: full_sight.pixel / full_sight.emphasis }
  offset = (at - @from) / full_sight.emphasis
  distance = distance_to_line(at, @from, @to) / full_sight.emphasis
  along = offset.dot((@to - @from).normalize_or_zero())
  ink = @color.rgb()
  match @shape {
    :dot => with_shadow(ink, distance - @radius, sight)
    :pin => {
      outside = min(abs(distance - @radius) - 3.2, distance - @radius * 0.35)
      with_shadow(ink, outside, sight)
    }
    :ring => {
      turn = fract(offset.x.atan2(0.00001 - offset.y) / tau)
      ink.opaque() * (sight.cover(abs(distance - @radius) - 1.5) * shading.step(turn, @part))
    }
    :halo => (ink * saturate(1 - distance / @radius).powi(2)).with_alpha(0)
    :spark => (ink * spark_at(offset / @radius, @part)).with_alpha(0)
    :cross => {
      off_diagonal = abs(abs(offset.x) - abs(offset.y)) * 0.7
      with_shadow(ink, max(off_diagonal - 2.4, distance - @radius), sight)
    }
    :diamond => {
      // Only its edge is solid, so that a meeting point shows through it.
      outside = (abs(offset.x) + abs(offset.y) - @radius) * 0.7
      with_shadow(ink, outside, sight) * (1 - sight.cover(outside + 3) * 0.84)
    }
    :line => ink.opaque() * sight.cover(distance - @radius)
    :footsteps => {
      from_step = shading.vec2((fract(along / 13) - 0.5) * 13, distance).length()
      ink.opaque() * sight.cover(from_step - @radius)
    }
    :barrier => {
      stripe = sight.cover(abs(fract(along / 12) - 0.5) * 12 - 3)
      with_shadow(ink.mix(shading.white, stripe * 0.8), distance - @radius, sight)
    }
  }
}

fn with_shadow(ink: Rgb, outside: F32, sight: Sight) -> Rgba {
  coverage = sight.cover(outside)
  (ink * coverage).with_alpha(max(coverage, smoothstep(4.5, 1, outside) * 0.8))
}

// A flash with four long rays, and a ring of embers that flies out from it.
fn spark_at(offset: Vec2, burned: F32) -> F32 {
  (distance, left) = (offset.length(), 1 - burned)
  flash = exp(-distance * 11) * 7 * left.powi(3)
  rays = exp(-abs(offset.x * offset.y) * 420) * saturate(1 - distance).powi(2) * 4 * left.powi(2)
  spokes = smoothstep(0.3, 1, (offset.y.atan2(offset.x + 0.00001) * 10).cos())
  embers = smoothstep(0.1, 0, abs(distance - (1 - left * left) * 0.8)) * spokes * 2 * left
  (flash + rays + embers) * smoothstep(1, 0.9, distance)
}
