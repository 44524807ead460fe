// What every shader needs to know about the frame, and the shapes that they share.
import shading { Vec2, abs, smoothstep, vec2 }

// `pixel` is the size of one of the screen's pixels, in meters. `now` is the city's clock, which
// can be paused or hurried, and `time` is real seconds. Vans, threads and people are drawn larger
// than life, and `emphasis` scales them to suit the zoom.
pub data Sight { pixel: F32, now: F32, time: F32, emphasis: F32 }

// How much of a pixel a shape covers, given how far the pixel is outside its edge.
pub fn Sight.cover(self, outside: F32) -> F32 { smoothstep(@pixel * 0.7, @pixel * -0.7, outside) }

// The distance from a rounded rectangle at the origin, which is negative inside it.
pub fn outside_box(at: Vec2, half_size: Vec2, rounding: F32) -> F32 {
  beyond = vec2(abs(at.x), abs(at.y)) - half_size + rounding
  beyond.max(Vec2.zero()).length() + min(max(beyond.x, beyond.y), 0) - rounding
}

// An offset as it's seen by something that faces along `forward`, with x ahead and y to the right.
pub fn facing(offset: Vec2, forward: Vec2) -> Vec2 {
  vec2(offset.dot(forward), offset.dot(forward.perpendicular()))
}
