// The water and the bare land.
import shading { Rgb, Rgba, Vec2, abs, exp, noise, sin, smoothstep, srgb, vec2 }
import ../city/island
import ./sight { Sight }

const deep_water = srgb(0x08142b)
const shallows = srgb(0x12395a)
const foam = srgb(0x4f93b8)
const grass = srgb(0x162c27)
const quay = srgb(0x3c4560)

pub fn land_at(at: Vec2, sight: Sight) -> Rgba {
  inland = island.inland(at)
  land = (grass * (0.75 + noise(at / 45) * 0.5)).mix(quay, sight.cover(inland - 4))
  land.with_alpha(sight.cover(-inland))
}

// Ripples follow the shore and roll in toward it, like the water lines of an engraved chart.
pub fn water_at(at: Vec2, sight: Sight) -> Rgb {
  depth = max(-island.inland(at), 0)
  drift = noise(at / 110 + vec2(sight.time * 0.05, 0))
  ripple = sight.cover(abs(sin(depth / 9 + sight.time * 0.5 + drift * 2.5)) * 9 - 0.7)
  broken = smoothstep(0.25, 0.75, noise(at / 70 - vec2(0, sight.time * 0.08)))
  deep_water.mix(shallows, exp(-depth / 90) * (0.55 + drift * 0.4))
    + foam * (ripple * broken * exp(-depth / 75) * 0.3)
}
