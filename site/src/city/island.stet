// The lie of the land: an island that a river cuts in two, and a street grid that's bent to fit it.
// Places are in meters from the middle of the island, with y running south.
import shading { Vec2, abs, random, sin, sqrt, vec2 }

pub const columns = 24
pub const rows = 18
const block_meters: F32 = 125

// The island fits in a rectangle of this size.
pub const size = vec2(3280, 2480)

// A crossing of the grid. It may be under water.
pub data Cell { column: Int, row: Int }

pub fn cell(column: Int, row: Int) -> Cell { Cell { column, row } }

pub fn Cell.plus(self, across: Int, down: Int) -> Cell { cell(@column + across, @row + down) }

pub fn Cell.place(self) -> Vec2 {
  even = vec2(F32(@column) - F32(columns - 1) / 2, F32(@row) - F32(rows - 1) / 2) * block_meters
  bend = vec2(
    sin(even.y / 520 + 0.6) * 62 + sin(even.x / 260) * 20,
    sin(even.x / 610 + 2.2) * 66 + sin(even.y / 210) * 15,
  )
  seed = (@row * columns + @column) * 2
  even + bend + (vec2(random(seed), random(seed + 1)) - 0.5) * 12
}

// Roughly how far a place is from the water. It's negative in the sea and the river. The shaders
// call this too, so the shore that's drawn is the one that the streets were laid out on.
pub fn inland(at: Vec2) -> F32 {
  (x, y) = (abs(at.x) / 1500, abs(at.y) / 1090)
  roundness = sqrt(sqrt(x * x * x * x + y * y * y * y)) * 0.55 + sqrt(x * x + y * y) * 0.45
  bays = sin(at.x / 230 + 1) * sin(at.y / 310 + 2) * 60 + sin((at.x + at.y) / 130) * 16
  coast = (1.04 - roundness) * 1200 + bays
  river = abs(at.x + 250 - sin(at.y / 420 + 0.4) * 150 - at.y * 0.1) * 0.92 - 66

  // The two are blended where they meet, which widens the river's mouths.
  (coast + river - sqrt((coast - river) * (coast - river) + 9000)) / 2
}
