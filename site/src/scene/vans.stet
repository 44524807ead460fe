// How a van looks. The rules move it from corner to corner, and its body follows on a short
// elastic, which rounds off the turns.
import gpu
import graphics { RenderPass }
import shading { Quad, Rgb, Rgba, Vec2, abs, exp, mix, random, saturate, smoothstep, srgb, vec2 }
import ../rules/van { Van }
import ./dyes { Dye, Skein }
import ./sight { Sight, facing, outside_box }

const ivory = srgb(0xf4efe2)
const idle_gray = srgb(0x8d93a8)
const cabin = srgb(0x151827)
const headlight = srgb(0xffe7b0)

pub data Pose { at: Vec2, forward: Vec2 }

// The street that the van is on, or has just finished.
data Stretch { from: Vec2, to: Vec2, start: Int, seconds: Int }

// `before` is where it was a second ago. `presence` fades to 0.0 when the van goes off duty.
pub type Body {
  pub readonly before: Pose,
  pub readonly pose: Pose,
  pub readonly presence: F32 = 0,
  pub riders: List<Dye> = [],
  stretch: Stretch,
  lane: Vec2,
}

pub fn Body.new(corner: Vec2, number: Int) -> Body {
  pose = Pose { at: corner, forward: vec2(1, 0) }

  // Each van keeps to the right by its own amount, so that ropes on one street lie side by side.
  lane = vec2(random(number) * -26, 2 + F32(number % 3) * 5.5)
  stretch = Stretch { from: corner - pose.forward, to: corner, start: 0, seconds: 1 }
  Body { before: pose, pose, stretch, lane }
}

pub fn Body.set_off(edit self, from: Vec2, to: Vec2, now: Int, seconds: Int) {
  @stretch = Stretch { from, to, start: now, seconds: max(seconds, 1) }
}

// Call this once for each of the city's seconds.
pub fn Body.follow(edit self, now: Int, is_working: Bool) {
  along = (@stretch.to - @stretch.from).normalize_or_zero()
  progress = saturate(F32(now - @stretch.start) / F32(@stretch.seconds))
  setback = along * (@lane.x * smoothstep(0.3, 1, progress))
  goal = @stretch.from.mix(@stretch.to, progress) + setback + along.perpendicular() * @lane.y
  step = (goal - @pose.at) * 0.28
  forward = (@pose.forward + step * 0.9).normalize() else along
  @before = @pose
  @pose = Pose { at: @pose.at + step, forward }
  @presence = saturate(@presence + (if is_working { 0.1 } else { -0.1 }))
}

pub fn Body.finish_fading(edit self, is_working: Bool) {
  @presence = if is_working { 1 } else { 0 }
}

pub fn Body.speed(self) -> F32 { (@pose.at - @before.at).length() }

// `part` says how much of the latest second has been shown.
pub fn Body.pose_at(self, part: F32) -> Pose {
  forward = @before.forward.mix(@pose.forward, part).normalize() else @pose.forward
  Pose { at: @before.at.mix(@pose.at, part), forward }
}

// ## Drawing

data Sprite { pose: Pose, skein: Skein, seats: u32, presence: F32, beam: F32 }

pub fn draw(edit pass: RenderPass, bodies: [Body], fleet: [Van], part: F32, sight: Sight) {
  var sprites = List<Sprite>()
  for number, body in bodies {
    if body.presence == 0 { continue }
    sprites.push(Sprite {
      pose: body.pose_at(part),
      skein: Skein.of(body.riders),
      seats: u32(fleet[number].seats),
      presence: body.presence,
      beam: saturate(body.speed() / 3),
    })
  }

  pass.draw_quads(
    gpu.Buffer.of(sprites),
    :premultiplied,
    van => van.quad(sight),
    (pixel, van) => { van.color_at(pixel.position_2d(), sight) * van.presence },
  )
}

fn Sprite.quad(self, sight: Sight) -> Quad {
  forward = @pose.forward * sight.emphasis
  Quad { center: @pose.at + forward * 30, across: forward * 66, down: forward.perpendicular() * 30 }
}

fn Sprite.color_at(self, at: Vec2, sight: Sight) -> Rgba {
  local = facing(at - @pose.at, @pose.forward) / sight.emphasis
  scaled = Sight { ..sight, pixel: sight.pixel / sight.emphasis }
  outside = outside_box(local, vec2(25, 13), if local.x > 0 { 9 } else { 5 })
  ahead = local.x - 22
  cone = smoothstep(0, 6, ahead) * smoothstep(74, 0, ahead).powi(2)
    * smoothstep(12 + max(ahead, 0) * 0.24, 4, abs(local.y))
  ground = (headlight * (cone * @beam * 0.22)).with_alpha(smoothstep(7, 0, outside) * 0.7)
  ground.mix(@paint_at(local, scaled).opaque(), scaled.cover(outside))
}

// The roof is glass, so each seat shows, and the rider who's in it.
fn Sprite.paint_at(self, local: Vec2, sight: Sight) -> Rgb {
  shell = if @skein.count > 0 { ivory * 0.7 } else { idle_gray }
  roof = outside_box(local - vec2(-5, 0), vec2(16.5, 9.8), 3)
  windshield = outside_box(local - vec2(16.5, 0), vec2(2, 8.5), 2)
  var color = shell.mix(cabin, sight.cover(min(roof, windshield)))
  for seat in u32(0)..@seats {
    middle = vec2(5.5 - F32(seat / 2) * 10.5, F32(seat % 2) * 9.6 - 4.8)
    fill = if seat < @skein.count { @skein.color(seat) * 1.2 } else { idle_gray * 0.4 }
    color = color.mix(fill, sight.cover((local - middle).length() - 4.3))
  }

  color
}
