// The canvas, and what lies over it.
import browser
import icons { Icon }
import shading { Vec2, vec2 }
import extra/gestures { Motion }
import extra/zoomable/buttons
import ../city/layout { District }
import ../scene/lens { max_zoom }
import ./crosshair { Crosshair }
import ./stage { Pace }
import ./tools { Toolbar }
import ./turned_away { TurnedAway }
import ./van_card { VanCard }
import ./wording

var pointers = gestures.Pointers.new()

fn under(event: PointerEvent) -> Vec2 { stage.lens.to_map(vec2(F32(event.x), F32(event.y))) }

fn press(event: PointerEvent) {
  if event.button != 0 { return }
  crosshair.put_away()
  @pointers.press(event)
  if @pointers.count() == 1 { tools.press(under(event)) } else { tools.put_back() }
}

// One pointer drags whatever the tool has hold of. Any other gesture moves the map.
fn move(event: PointerEvent) {
  if not event.touch { tools.hover(under(event)) }
  motion = @pointers.move(event) else return
  if tools.drag_to(under(event)) { return }
  pan(motion)
}

fn pan(motion: Motion) {
  to = vec2(F32(motion.x), F32(motion.y))
  stage.move_lens(to - vec2(F32(motion.dx), F32(motion.dy)), to, F32(motion.scale))
}

pub view CityMap() {
  <section class="map">
    <canvas
      role="application"
      tabindex="0"
      aria-label="An island city at night. Vans trail a colored thread for each rider, and leave smoke when they're empty."
      aria-describedby="map-keys"
      on.mount={stage.draw_on(element)}
      on.pointerdown={press(event)}
      on.pointermove={move(event)}
      on.pointerup={if @pointers.lift(event) { tools.click(under(event)) }}
      on.pointerleave={tools.hover(none)}
      on.pointercancel={@pointers.cancel(event)}
      on.keydown={crosshair.press(event)}
      on.blur={tools.hover(none)}
      on.wheel.prevent={pan(gestures.wheel(event, always_zooms: true))}
    ></canvas>
    if stage.has_gpu == false {
      <p class="no-gpu">"This page needs WebGPU."</p>
    } else {
      <Labels/>
      <Crosshair/>
    }
    <div class="controls">
      <Playback/>
      <div class="cards">
        <TurnedAway/>
        if stage.itinerary is some(itinerary) { <VanCard itinerary={itinerary}/> }
      </div>
      <Toolbar/>
      <buttons.Buttons
        can_zoom_in={stage.lens.zoom < max_zoom}
        can_zoom_out={stage.lens.zoom > 1}
        on.zoom={stage.move_lens(stage.lens.window / 2, stage.lens.window / 2, F32(value))}
      />
    </div>
  </section>
}

view Labels() {
  for district in District.all {
    at = stage.lens.to_pixel(district.center.place() + vec2(0, -85))
    <span class="district" style.left="{at.x}px" style.top="{at.y}px">{district.title}</span>
  }
}

view Playback() {
  <div class="playback glass" role="group" aria-label="Speed">
    <time>{wording.time_of_day(stage.clock)}</time>
    for pace in Pace.all {
      <button
        class="ghost icon small"
        aria-label={pace.title}
        aria-pressed={stage.pace == pace}
        data-tip={pace.title}
        on.click={stage.set_pace(pace)}
      >
        match pace {
          :paused => <Icon name={icons.pause}/>
          :slow => <Icon name={icons.snail}/>
          :normal => <Icon name={icons.play}/>
          :fast => <Icon name={icons.fast_forward}/>
        }
      </button>
    }
  </div>
}
