// Puts a frame together, from the ground up.
import browser
import graphics { Frame, RenderPass, Texture }
import shading { Rgb, Vec2, black, clamp, smoothstep, sqrt, transparent, vec2 }
import ../world { World }
import ./ground
import ./lens { Lens }
import ./marks { Mark }
import ./riders { add_crowd }
import ./scenery { Scenery }
import ./sight { Sight }
import ./signs { Signs }
import ./smoke
import ./vans

pub fn draw(
  canvas: HTMLCanvasElement,
  world: World,
  hints: Signs,
  edit scenery: Scenery,
  lens: Lens,
  time: F32,
) {
  var frame = Frame.new(canvas)
  camera = lens.camera()
  sight = Sight {
    pixel: camera.size.y / F32(frame.height),
    now: world.now(),
    time,
    emphasis: clamp(sqrt(lens.meters_per_pixel() / 2.6), 0.6, 1.9),
  }

  land = scenery.seen_through(camera, frame.width, frame.height, sight)
  haze = world.smoke.thickness(edit frame, camera, sight)
  scene = frame.render_to_texture(frame.width, frame.height, transparent, (edit pass) => {
    pass.camera = camera
    pass.fill(pixel => {
      dry = land.sample(pixel.uv)
      if dry.a > 0.999 { return dry.rgb() }
      dry.rgb() + ground.water_at(pixel.position_2d(), sight) * (1 - dry.a)
    })

    marks.draw(edit pass, world.signs.painted + hints.painted, sight)
    smoke.draw(edit pass, haze, sight)
    world.ropes.draw(edit pass, sight)
    marks.draw(edit pass, world.signs.standing, sight)
    vans.draw(edit pass, world.bodies, world.service.vans, world.part, sight)
    marks.draw(edit pass, people(world, sight) + hints.standing, sight)
  })

  glow = glow_of(scene, edit frame)
  frame.render_to_screen(black, (edit pass) => pass.fill(pixel => {
    vignette = 1.08 - (pixel.uv - 0.5).length_squared() * 0.6
    (pixel.sample(scene, pixel.uv).rgb() + pixel.sample(glow, pixel.uv).rgb() * 0.4) * vignette
  }))
}

fn people(world: World, sight: Sight) -> List<Mark> {
  van_places = world.bodies.map(body => body.pose_at(world.part).at)
  var all = List<Mark>()
  for _, rider in world.riders { rider.add_marks(edit all, van_places, world.now()) }
  for venue, size in world.crowds() { add_crowd(edit all, world.city.corners[venue], size, sight) }
  all
}

// The bright parts of the scene, blurred one way and then the other at a quarter of the size.
fn glow_of(scene: Texture, edit frame: Frame) -> Texture {
  (width, height) = (max(frame.width / 4, 1), max(frame.height / 4, 1))
  texel = vec2(1 / F32(width), 1 / F32(height))
  bright = frame.render_to_texture(width, height, transparent, (edit pass) => pass.fill(pixel => {
    var sum = black
    for tap in 0..4 {
      offset = (vec2(F32(tap % 2), F32(tap / 2)) - 0.5) * texel / 2
      sum += scene.sample(pixel.uv + offset).rgb() / 4
    }

    sum * smoothstep(0.15, 0.7, sum.r + sum.g + sum.b)
  }))

  across = frame.render_to_texture(width, height, transparent, (edit pass) => {
    pass.fill(pixel => blur(bright, pixel.uv, vec2(texel.x, 0)))
  })

  frame.render_to_texture(width, height, transparent, (edit pass) => {
    pass.fill(pixel => blur(across, pixel.uv, vec2(0, texel.y)))
  })
}

// The weights fall off in a straight line from the middle, and add up to one.
fn blur(texture: Texture, uv: Vec2, step: Vec2) -> Rgb {
  var sum = black
  for tap in -3..4 {
    sum += texture.sample(uv + step * (F32(tap) * 1.4)).rgb() * ((4 - F32(tap).abs()) / 16)
  }

  sum
}
