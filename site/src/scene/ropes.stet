// Each rider trails a thread from the van, and the threads of those who share it twist into a rope.
// The CPU lays a flat ribbon along the van's path, and a shader winds the strands inside it.
import gpu
import graphics { RenderPass }
import math { tau }
import shading { Rgba, Vec2, abs, black, cos, exp, mix, modulo, saturate, sin, smoothstep, sqrt }
import ./dyes { Skein }
import ./sight { Sight }
import ./vans { Pose }

const fade_seconds: F32 = 360
const stitch_meters: F32 = 9
const strand_radius: F32 = 4.2

// A cut across the ribbon. The strands circle its middle at `radius`, and `twist` is the angle that
// the first has reached.
data Section { at: Vec2, across: Vec2, radius: F32, twist: F32, laid_at: F32 }

// A short length of ribbon, which shares its sections with the stitches before and after it.
data Stitch { from: Section, to: Section, skein: Skein }

// `loose_ends` has the latest section of each van's rope. The oldest stitches come first.
pub type Ropes { stitches: List<Stitch> = [], loose_ends: Map<Size, Section> = Map() }

pub fn Ropes.new() -> Ropes { Ropes {} }

// Call this for each van, once for each of the city's seconds.
pub fn Ropes.pay_out(edit self, van: Size, pose: Pose, skein: Skein, now: F32) {
  here = Section {
    at: pose.at,
    across: pose.forward.perpendicular(),
    radius: 0,
    twist: 0,
    laid_at: now,
  }

  if skein.count == 0 {
    _ = @loose_ends.swap_remove(van)
    return
  }

  edit end = @loose_ends.get_or_insert(van, here)
  meters = (pose.at - end.at).length()
  if meters < stitch_meters { return }

  // A thicker rope has a longer twist.
  strands = F32(skein.count)
  next = Section {
    ..here,
    radius: mix(end.radius, 1.2 + sqrt(strands - 1) * 4.6, saturate(meters / 22)),
    twist: end.twist + meters * tau / (52 + strands * 19),
  }

  @stitches.push(Stitch { from: end, to: next, skein })
  end = Section { ..next, twist: modulo(next.twist, tau) }
}

// A rope is pinched where someone gets on or off, so that its strands can change without a break.
pub fn Ropes.tie_off(edit self, van: Size) {
  if edit @loose_ends.get(van) is some(end) { end.radius = 0 }
}

pub fn Ropes.forget_faded(edit self, now: F32) {
  faded = @stitches.partition_point(stitch => stitch.to.laid_at < now - fade_seconds)
  @stitches.remove_range(0, faded)
}

// ## Drawing

// What a stitch's corners pass to its pixels. `aside` is how far a pixel is from the ribbon's
// middle, and `pitch` is how fast the strands turn, in radians a meter.
data Fiber { aside: F32, radius: F32, twist: F32, pitch: F32, age: F32, skein: Skein }

// Each stitch is two triangles, whose corners are numbered in a zigzag along the ribbon.
const zigzag: [u32; 6] = [0, 1, 2, 2, 1, 3]

pub fn Ropes.draw(self, edit pass: RenderPass, sight: Sight) {
  (stitches, camera) = (gpu.Buffer.of(@stitches), pass.camera)
  pass.draw(
    :triangles,
    @stitches.size * 6,
    1,
    :premultiplied,
    (number, _) => {
      (at, fiber) = (try stitches.items().get(number / 6)).corner(zigzag[number % 6], sight)
      (camera.project(at), fiber)
    },
    (_, fiber, _) => fiber.color(sight),
  )
}

fn Stitch.corner(self, corner: u32, sight: Sight) -> (Vec2, Fiber) {
  section = if corner < 2 { @from } else { @to }
  half_width = section.radius + strand_radius * 1.9 + sight.pixel / sight.emphasis
  aside = if corner % 2 == 0 { -half_width } else { half_width }
  fiber = Fiber {
    aside,
    radius: section.radius,
    twist: section.twist,
    pitch: (@to.twist - @from.twist) / (@to.at - @from.at).length(),
    age: sight.now - section.laid_at,
    skein: @skein,
  }

  (section.at + section.across * (aside * sight.emphasis), fiber)
}

// Where strands cross, the one that's higher has by far the most weight, and so hides the others.
fn Fiber.color(self, sight: Sight) -> Rgba? {
  if @age < 0 { return none }
  scaled = Sight { ..sight, pixel: sight.pixel / sight.emphasis }
  life = saturate(1 - @age / fade_seconds)
  thickness = strand_radius * (0.45 + life * life * 0.55)
  var color = black, total_weight: F32 = 0.000001, nearest: F32 = 99
  for strand in 0..@skein.count {
    angle = @twist + F32(strand) * tau / F32(@skein.count)
    height = if @skein.count == 1 { 0.6 } else { cos(angle) }
    slope = @radius * cos(angle) * @pitch * sight.emphasis
    distance = abs(@aside - @radius * sin(angle)) / sqrt(1 + slope * slope)
    roundness = saturate(1 - distance * distance / (thickness * thickness))
    weight = scaled.cover(distance - thickness) * exp(height * 4)
    color += @skein.color(strand) * (weight * (0.4 + roundness * 0.6) * (0.72 + height * 0.36))
    total_weight += weight
    nearest = min(nearest, distance)
  }

  coverage = scaled.cover(nearest - thickness)
  shadow = smoothstep(thickness * 1.9, thickness * 0.8, nearest) * 0.6
  light = color * (coverage / total_weight * (0.35 + life.powi(4) * 0.85))
  light.with_alpha(max(coverage, shadow)) * smoothstep(0, 0.75, life)
}
