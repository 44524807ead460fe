// How a test opens the page, and lets its time pass.
import json
import test_tabs { BrowserTab, open_blank_tab, wait }
import ../../city/city { City }
import ../../page/draft { Draft }
import ../../service/fixtures { opening_scenario }
import ../../service/service { Seats }
import ../../world { World }

// The GPU is drawn in software, so these tests ask for few frames, and for small ones.
pub const frame = 250ms
pub const seconds_a_frame: F32 = 3.75
const small_window = (1140, 600)

// Without a GPU the panel works, but the map's evening never starts. With one that's `not_drawing`
// the evening runs and the picture is left out, which is much quicker. A test that reads the
// picture has to open with `drawing`, since the streets and blocks aren't painted in each frame.
pub type Gpu = missing | not_drawing | drawing

pub fn opening_plan() -> Draft { Draft.opening(City()) }

// The browser may already have a saved `plan`, or `saved_text` that today's page wouldn't write.
// With a GPU, the evening has run for two frames by the time that this returns. The answers come
// within two more seconds, since a search takes none of a test's time.
pub fn open_page(
  plan: Draft? = none,
  saved_text: Text? = none,
  gpu: Gpu = :missing,
  is_paused: Bool = false,
  has_touch: Bool = false,
  window: (Int, Int)? = none,
) -> BrowserTab {
  tab = open_blank_tab()
  if plan is some(draft) { save_plan(tab, draft) }
  if saved_text is some(text) { tab.store(:local, "draft", text) }
  if has_touch { tab.add_touch_screen() }
  if gpu != :missing {
    tab.add_gpu()
    tab.resize(small_window.0, small_window.1)
    tab.set_frame_rate(4)
    tab.set_gpu_drawing(gpu == :drawing)
  }

  if window is some((width, height)) { tab.resize(width, height) }
  tab.visit("/")
  if gpu != :missing { wait(frame * 2 + 50ms) }
  if is_paused {
    tab.click("Pause")
    wait(frame)
  }

  tab
}

// Saves a plan as another tab would. A tab that's frozen doesn't hear of that.
pub fn save_plan(tab: BrowserTab, plan: Draft, is_heard: Bool = true) {
  tab.store(:local, "draft", json.encode(plan), is_heard: is_heard)
}

// A world like the one that the page opens with, which says where to look for things.
pub fn twin_world(frames: Int = 2, seats: Seats = 6) -> World {
  city = City()
  var world = World(city, opening_scenario(city), 30, seats)
  world.advance(F32(frames) * seconds_a_frame)
  world
}

// Lets real time pass, without drawing any frames but the last.
pub fn skip(tab: BrowserTab, time: Duration) {
  tab.set_gpu_drawing(false)
  wait(time - frame)
  tab.set_gpu_drawing(true)
  wait(frame)
}
