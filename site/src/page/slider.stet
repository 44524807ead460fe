// A slider that a finger can scroll past. The browser moves its own as soon as a finger lands on
// it, so that's held back until the finger has tapped, or has set off sideways.
import browser

// By the time that a finger has gone this many pixels, the browser knows whether it scrolls.
const slack = 16.0

// `held` is the value that the browser has asked for.
type Finger = away | resting(x: F64, y: F64, held: Int?) | sliding | scrolling

// A second finger may be joining a scroll, and a touch that can't be canceled is stopping one.
fn landing(handle: EventHandle) -> Finger {
  event = browser.event_of(handle)?.as<TouchEvent>() else panic("a touch has a touch event")
  [touch] = event.touches else return :scrolling
  if event.cancelable { :resting(touch.client_x, touch.client_y, none) } else { :scrolling }
}

fn Finger.move_to(edit self, x: F64, y: F64) {
  :resting(from_x, from_y, _) = self else return
  (across, down) = ((x - from_x).abs(), (y - from_y).abs())
  if max(across, down) >= slack {
    self = if across > down { :sliding } else { :scrolling }
  }
}

pub view Slider(
  label: Str,
  shown: Str,
  setting: Int,
  least: Int = 0,
  most: Int,
  step: Int = 1,
  on.slide: Int,
) {
  var finger = Finger.away

  fn ask_for(wanted: Int) {
    match @finger {
      :away | :sliding => on.slide(wanted)
      :resting(x, y, _) => @finger = :resting(x, y, wanted)
      :scrolling => {}
    }
  }

  fn lift() {
    if @finger is :resting(_, _, some(held)) { on.slide(held) }
    @finger = :away
  }

  <label>
    <span>{label}</span>
    <output aria-hidden="true">{shown}</output>
    <input
      type="range"
      aria-label={label}
      aria-valuetext={shown}
      min={least}
      max={most}
      step={step}
      value={setting}
      on.input={ask_for(value)}
      on.touchstart={@finger = landing(event.handle)}
      on.pointermove={
        if event.touch or event.pen { @finger.move_to(event.client_x, event.client_y) }
      }
      on.pointercancel={if @finger is not :away { @finger = :scrolling }}
      on.touchend={lift()}
      on.touchcancel={@finger = :away}
    />
  </label>
}
