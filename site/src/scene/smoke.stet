// A van that drives with nobody in it leaves smoke, which spreads and drifts on the wind. The puffs
// are added up in a small texture, and noise then teases that into wisps.
import gpu
import graphics { Frame, RenderPass, Texture }
import shading { Camera2d, Quad, Vec2, exp, noise, saturate, smoothstep, sqrt, srgb, vec2 }
import ./sight { Sight }

const fade_seconds: F32 = 480
const wind = vec2(0.11, -0.06)
const ash = srgb(0x9c9c9f)

// `meters` is how far the van drove to make it.
pub data Puff { at: Vec2, meters: F32, made_at: F32 }

// The oldest puffs come first.
pub type Smoke { pub readonly puffs: List<Puff> = [] }

pub fn Smoke.new() -> Smoke { Smoke {} }

pub fn Smoke.puff(edit self, at: Vec2, meters: F32, now: F32) {
  if meters > 0.5 { @puffs.push(Puff { at, meters, made_at: now }) }
}

pub fn Smoke.forget_faded(edit self, now: F32) {
  @puffs.remove_range(0, @puffs.partition_point(puff => puff.made_at < now - fade_seconds))
}

// How thick the smoke is at each place in the picture.
pub fn Smoke.thickness(self, edit frame: Frame, camera: Camera2d, sight: Sight) -> Texture {
  (width, height) = (max(frame.width / 3, 1), max(frame.height / 3, 1))
  frame.render_to_texture(width, height, shading.transparent, format: :r16_float, (edit pass) => {
    pass.camera = camera
    pass.draw_quads(
      gpu.Buffer.of(@puffs),
      :add,
      puff => puff.quad(sight),
      (pixel, puff) => {
        shading.white.with_alpha(
          puff.thickness(sight) * smoothstep(0.5, 0, (pixel.uv - 0.5).length())
        )
      },
    )
  })
}

fn Puff.age(self, sight: Sight) -> F32 { max(sight.now - @made_at, 0) }

fn Puff.radius(self, sight: Sight) -> F32 { 15 + sqrt(@age(sight)) * 3.2 }

fn Puff.quad(self, sight: Sight) -> Quad {
  eddy = vec2(noise(@at / 70), noise(@at / 70 + 40)) - 0.5
  Quad.square(@at + wind * @age(sight) + eddy * sqrt(@age(sight)) * 3.5, @radius(sight))
}

fn Puff.thickness(self, sight: Sight) -> F32 {
  life = saturate(1 - @age(sight) / fade_seconds)
  smoothstep(0, 3, @age(sight)) * life * life * @meters / @radius(sight)
}

pub fn draw(edit pass: RenderPass, thickness: Texture, sight: Sight) {
  size = pass.camera.size
  pass.fill_with_alpha(:alpha, pixel => {
    at = pixel.position_2d() - wind * sight.now
    curl = vec2(noise(at / 34 + sight.now * 0.006), noise(at / 34 + 17 - sight.now * 0.006)) - 0.5
    amount = thickness.sample(pixel.uv + curl * 24 / size).r
    wisps = noise(at / 26 + curl * 2.2) * 0.65 + noise(at / 10 + curl * 3) * 0.35
    ash.with_alpha((1 - exp(-amount * (0.15 + wisps * wisps * 2))) * 0.75)
  })
}
