// Which part of the map the canvas shows. Pixels here are CSS pixels.
import shading { Camera2d, Vec2, clamp, vec2 }
import ../city/island

pub const max_zoom: F32 = 6

// At a zoom of 1, the whole island just fits.
pub type Lens {
  pub window: Vec2 = vec2(960, 600),
  pub readonly center: Vec2 = Vec2.zero(),
  pub readonly zoom: F32 = 1,
}

pub fn Lens.new() -> Lens { Lens {} }

pub fn Lens.meters_per_pixel(self) -> F32 {
  max(island.size.x / max(@window.x, 1), island.size.y / max(@window.y, 1)) / @zoom
}

pub fn Lens.to_map(self, pixel: Vec2) -> Vec2 {
  @center + (pixel - @window / 2) * @meters_per_pixel()
}

pub fn Lens.to_pixel(self, at: Vec2) -> Vec2 { (at - @center) / @meters_per_pixel() + @window / 2 }

pub fn Lens.camera(self) -> Camera2d {
  Camera2d { top_left: @to_map(Vec2.zero()), size: @window * @meters_per_pixel() }
}

// Zooms by `scale`, and moves the map so that what was under one pixel is under the other.
pub fn Lens.drag(edit self, from: Vec2, to: Vec2, scale: F32) {
  held = @to_map(from)
  @zoom = clamp(@zoom * scale, 1, max_zoom)
  @look_at(@center + held - @to_map(to))
}

// The nearer the lens is to showing everything, the less it can stray from the middle.
pub fn Lens.look_at(edit self, at: Vec2) {
  reach = island.size * (0.55 * (1 - 1 / @zoom))
  @center = at.max(reach * -1).min(reach)
}
