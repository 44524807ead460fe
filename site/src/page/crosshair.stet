// The keyboard's pointer. The arrows move it over the map, and Enter clicks where it is.
import shading { Vec2, round, vec2 }
import ../city/island
import ./stage
import ./tools

// This is fine enough to single out every corner and every street.
const step_meters: F32 = 40
const steps_with_shift: F32 = 5

// There's none until an arrow is pressed.
var place: Vec2? = none

pub fn put_away() { @place = none }

pub fn press(event: KeyEvent) {
  if event.ctrl or event.alt or event.meta { return }
  steps = if event.shift { steps_with_shift } else { 1 }
  match event.key {
    "ArrowLeft" => steer(vec2(-steps, 0))
    "ArrowRight" => steer(vec2(steps, 0))
    "ArrowUp" => steer(vec2(0, -steps))
    "ArrowDown" => steer(vec2(0, steps))
    "Enter" | " " => if @place is some(at) and not event.repeat {
      stage.look_at(at)
      tools.click(at)
    }
    else => return
  }

  event.prevent_default()
}

fn steer(steps: Vec2) {
  at = stepped(@place else stage.lens.center, steps)
  @place = at
  tools.hover(at)
  stage.look_at(at)
}

fn stepped(from: Vec2, steps: Vec2) -> Vec2 {
  edge = island.size / 2
  (((from / step_meters).map(round) + steps) * step_meters).max(edge * -1).min(edge)
}

pub view Crosshair() {
  if @place is some(at) {
    pixel = stage.lens.to_pixel(at)
    <span class="crosshair" style.left="{pixel.x}px" style.top="{pixel.y}px"></span>
  }
}
