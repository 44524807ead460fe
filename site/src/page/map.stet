// The canvas, and the pointer's work on it.
import browser
import gpu
import graphics
import shading { Vec2, vec2 }
import extra/gestures { Motion }
import extra/zoomable/buttons
import ../city/layout { District }
import ../scene/lens { Lens, max_zoom }
import ../scene/picture
import ../scene/scenery { Scenery }
import ../world { World }
import ./planner

// This many of the city's seconds pass in each real one.
const pace = 15.0

var lens = Lens()
var screen: HTMLCanvasElement? = none
var has_gpu: Bool? = none
var pointers = gestures.Pointers.new()

// A browser may take its GPU away, as after a long sleep, and then have none for a while.
task find_gpu {
  loop {
    @has_gpu = await gpu.start()
    if @has_gpu == true {
      await gpu.lost()
      @has_gpu = none
    }

    await sleep(2s)
  }
}

task paint {
  run while @has_gpu == true and @screen is some(canvas)

  var scenery = Scenery(planner.city)
  var world = World(planner.city, planner.scenario, planner.fleet_size)
  var last_frame = await Window.next_frame()
  loop {
    now = await Window.next_frame()

    // A hidden tab gets no frames, so the gap is limited.
    world.advance(F32(min(now - last_frame, 250.0) / 1000.0 * pace))
    last_frame = now
    graphics.resize_to_display(canvas)
    window = vec2(F32(canvas.client_width), F32(canvas.client_height))
    if window != @lens.window { @lens.window = window }
    picture.draw(canvas, world, edit scenery, @lens, F32(now / 1000.0))
  }
}

fn pan(motion: Motion) {
  to = vec2(F32(motion.x), F32(motion.y))
  @lens.drag(to - vec2(F32(motion.dx), F32(motion.dy)), to, F32(motion.scale))
}

pub view CityMap() {
  <section class="map">
    <canvas
      role="img"
      aria-label="A street map of an island city at night."
      on.mount={@screen = element}
      on.pointerdown={@pointers.press(event)}
      on.pointermove={if @pointers.move(event) is some(motion) { pan(motion) }}
      on.pointerup={@pointers.lift(event)}
      on.pointercancel={@pointers.cancel(event)}
      on.wheel.prevent={pan(gestures.wheel(event, always_zooms: true))}
    ></canvas>
    if @has_gpu == false {
      <p class="no-gpu">"This page needs WebGPU."</p>
    } else {
      <Labels/>
    }
    <buttons.Buttons
      can_zoom_in={@lens.zoom < max_zoom}
      can_zoom_out={@lens.zoom > 1}
      on.zoom={@lens.drag(@lens.window / 2, @lens.window / 2, F32(value))}
    />
  </section>
}

view Labels() {
  for district in District.all {
    at = @lens.to_pixel(district.center.place() + vec2(0, -62))
    <span class="district" style.left="{at.x}px" style.top="{at.y}px">{district.title}</span>
  }
}
