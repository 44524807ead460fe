import shading { Vec2, vec2 }
import test_tabs { BrowserTab, TestColor, css, open_blank_tab, open_tab, wait }
import ./city/city { City }
import ./city/island { cell }
import ./page/planner
import ./scene/lens { Lens }
import ./world { World }

with test_tabs

// The GPU is drawn in software, so these tests ask for few frames, and for small ones.
const frame = 250ms

fn open_map() -> BrowserTab {
  tab = open_blank_tab()
  tab.add_gpu()
  tab.resize(900, 600)
  tab.set_frame_rate(4)
  tab.visit("/")
  wait(frame * 2 + 50ms)
  tab
}

// A world like the one that `open_map` shows, which says where to look for things.
fn twin_world() -> World {
  city = City()
  var world = World(city, planner.opening_scenario(city), 30)
  world.advance(7.5)
  world
}

// A lens like the page's, before anyone has zoomed.
fn lens_of(tab: BrowserTab) -> Lens {
  var lens = Lens()
  box = tab.bounding_box(css("canvas"))
  lens.window = vec2(F32(box.width), F32(box.height))
  lens
}

fn color_on(tab: BrowserTab, at: Vec2) -> TestColor {
  pixel = lens_of(tab).to_pixel(at)
  tab.color_at(css("canvas"), F64(pixel.x), F64(pixel.y))
}

test "the map shows the river, a park and the avenue that bridges the river" {
  set_time_limit(180s)
  tab = open_map()
  river = color_on(tab, vec2(-90, 420))
  expect river.b > 60 and river.b > river.r * 3
  park = color_on(tab, cell(17, 12).place())
  expect park.g > Int(park.r) + 10 and park.g >= park.b
  bridge = color_on(tab, cell(9, 9).place().mix(cell(11, 9).place(), 0.55))
  expect bridge.r > 30 and bridge.b < Int(bridge.r) * 2
  expect tab.texts(css(".district")).size == 6
}

test "the vans are where the service has them" {
  set_time_limit(180s)
  (tab, world) = (open_map(), twin_world())
  loaded = world.bodies.filter(body => body.riders.size > 0).map(body => body.pose_at(world.part))
  is_ivory = loaded.map(pose => {
    color = color_on(tab, pose.at + pose.forward * 30)
    min(color.r, color.b) > 120
  })

  expect is_ivory.count(it => it) * 10 >= loaded.size * 8 > 100
}

test "without a GPU, the page says what it needs" {
  tab = open_tab("/")
  wait(1s)
  expect tab.is_visible("This page needs WebGPU.")
}
