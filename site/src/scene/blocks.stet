// What stands between the streets: paving, buildings and trees. None of it affects the vans.
import gpu
import graphics { RenderPass }
import shading { Quad, Rgb, Rgba, Vec2, floor, noise, random, saturate, smoothstep, srgb, vec2 }
import ../city/city { City, Street }
import ../city/island { Cell, cell }
import ../city/layout
import ./sight { Sight, facing, outside_box }

const paving = srgb(0x191c2e)
const slate = srgb(0x272d49)
const brick = srgb(0x3a2f47)
const glass = srgb(0x3d4a73)
const leaves = srgb(0x21473c)
const skylight = srgb(0xffc27a)

type Kind = yard | building | tree

// `bustle` runs from 0.0 in the suburbs to 1.0 in the middle of a district.
pub data Fixture {
  kind: Kind,
  at: Vec2,
  forward: Vec2 = vec2(1, 0),
  half_size: Vec2,
  seed: F32 = 0,
  bustle: F32 = 0,
}

// ## Laying them out

pub fn fixtures(city: City) -> List<Fixture> {
  avenues = city.streets.filter(street => street.road == :avenue)
  var all = List<Fixture>()
  for row in -1..island.rows {
    for column in -1..island.columns {
      block = cell(column, row)
      if is_built_up(city, block) {
        add_buildings(edit all, block)
      } else {
        add_trees(edit all, block)
      }
    }
  }

  all.retain(fixture => fixture.kind == :yard or fixture.is_clear_of(avenues, city))
  all.sorted_by(fixture => Int(fixture.kind))
}

fn is_built_up(city: City, block: Cell) -> Bool {
  corners = [block, block.plus(1, 0), block.plus(0, 1), block.plus(1, 1)]
  not layout.is_park(block) and corners.all(corner => city.corner_at(corner) is not none)
}

// A place in a block, which runs from (0, 0) at its north-west corner to (1, 1).
fn within(block: Cell, part: Vec2) -> Vec2 {
  north = block.place().mix(block.plus(1, 0).place(), part.x)
  south = block.plus(0, 1).place().mix(block.plus(1, 1).place(), part.x)
  north.mix(south, part.y)
}

fn seed_of(block: Cell) -> Int { ((block.row + 1) * 40 + block.column + 1) * 100 }

// Busy blocks have a few large buildings, and quiet ones have a ring of houses round a garden.
fn add_buildings(edit all: List<Fixture>, block: Cell) {
  middle = within(block, vec2(0.5, 0.5))
  across = within(block, vec2(1, 0.5)) - within(block, vec2(0, 0.5))
  down = within(block, vec2(0.5, 1)) - within(block, vec2(0.5, 0))
  (forward, size) = (across.normalize_or_zero(), vec2(across.length(), down.length()))
  all.push(Fixture { kind: :yard, at: middle, forward, half_size: size / 2 })

  bustle = saturate((layout.bustle(middle) - 1) / 9)
  lots = if bustle + random(seed_of(block)) * 0.5 > 0.6 { 2 } else { 3 }
  for lot in 0..lots * lots {
    seed = seed_of(block) + lot * 4 + 1
    at = within(block, (vec2(F32(lot % lots), F32(lot / lots)) + 0.5) * (0.7 / F32(lots)) + 0.15)
    fill = vec2(random(seed), random(seed + 1)) * 0.28 + 0.68 + bustle * 0.04
    half_size = size * fill * (0.35 / F32(lots))
    if lot == 4 or random(seed + 2) < 0.12 - bustle {
      all.push(tree(at, seed))
    } else {
      all.push(Fixture { kind: :building, at, forward, half_size, seed: random(seed + 3), bustle })
    }
  }
}

fn add_trees(edit all: List<Fixture>, block: Cell) {
  for number in 0..22 {
    seed = seed_of(block) + number * 4
    at = within(block, vec2(random(seed + 1), random(seed + 2)) * 0.74 + 0.13)
    if island.inland(at) > 16 and noise(at / 90) > 0.33 { all.push(tree(at, seed)) }
  }
}

fn tree(at: Vec2, seed: Int) -> Fixture {
  Fixture {
    kind: :tree,
    at,
    half_size: vec2(1, 1) * (7 + random(seed) * 6),
    seed: random(seed + 3),
  }
}

fn Fixture.is_clear_of(self, avenues: [Street], city: City) -> Bool {
  room = 15 + min(@half_size.x, @half_size.y) * 0.7
  avenues.all(avenue => city.distance_to(avenue, @at) > room)
}

// ## Drawing them

pub fn draw(edit pass: RenderPass, all: gpu.Buffer<Fixture>, sight: Sight) {
  pass.draw_quads(
    all,
    :alpha,
    fixture => fixture.quad(),
    (pixel, fixture) => {
      local = facing(pixel.position_2d() - fixture.at, fixture.forward)
      match fixture.kind {
        :yard => paving.with_alpha(sight.cover(outside_box(local, fixture.half_size, 4)))
        :building => fixture.roof_at(local, sight)
        :tree => fixture.crown_at(local, sight)
      }
    },
  )
}

// The quad has a margin for the shadow.
fn Fixture.quad(self) -> Quad {
  Quad {
    center: @at,
    across: @forward * (@half_size.x + 10),
    down: @forward.perpendicular() * (@half_size.y + 10),
  }
}

fn Fixture.roof_at(self, local: Vec2, sight: Sight) -> Rgba {
  outside = outside_box(local, @half_size, 1.5)
  shadow = smoothstep(4, -3, outside_box(local - vec2(3, 4) * (0.6 + @bustle), @half_size, 3))
  material = slate.mix(brick, @seed * @seed).mix(glass, @bustle * @seed) * (0.8 + @seed * 0.3)
  rim = sight.cover(-outside - 1.6) * smoothstep(4, -4, local.x + local.y)
  pitch = 1 - sight.cover(-local.y) * 0.25 * (1 - @bustle)
  lit = material * (pitch + rim * 0.7) + skylight * @skylight_at(local, sight)
  over_shadow(lit, sight.cover(outside), shadow)
}

fn Fixture.skylight_at(self, local: Vec2, sight: Sight) -> F32 {
  pane = (local / 8).map(floor)
  middle = (pane + 0.5) * 8
  if outside_box(middle, @half_size, 0) > -3 { return 0 }
  luck = random((pane.x * 31 + pane.y * 7 + @seed * 90_000 + 500).to_int_clamped(0, 100_000))
  is_lit = shading.step(0.93 - @bustle * 0.2, luck)
  is_lit * sight.cover(outside_box(local - middle, vec2(1.7, 1.3), 0)) * 0.3
}

fn Fixture.crown_at(self, local: Vec2, sight: Sight) -> Rgba {
  lumps = noise(local / 4 + @seed * 50)
  outside = local.length() - @half_size.x * (0.85 + lumps * 0.3)
  shadow = smoothstep(3, -3, (local - vec2(2, 3)).length() - @half_size.x)
  light = 0.55 + @seed * 0.4 + lumps * 0.25 - (local.x + local.y) / @half_size.x * 0.22
  over_shadow(leaves * light, sight.cover(outside), shadow)
}

fn over_shadow(color: Rgb, coverage: F32, shadow: F32) -> Rgba {
  alpha = max(coverage, shadow * 0.55)
  (color * (coverage / max(alpha, 0.001))).with_alpha(alpha)
}
