// What the picture shows of the city, its vans and its riders.
import shading { Vec2, vec2 }
import test_tabs { css, wait }
import ../city/island { cell }
import ../scene/dyes
import ../scene/marks { Mark, Shape }
import ../scene/signs
import ../world { World }
import ./helpers/on_map { are_mostly, click_on, color_on, has_hue, point_to, vividness }
import ./helpers/setup { frame, open_page, seconds_a_frame, skip, twin_world }

with test_tabs

test "the map shows the river, a park and the avenue that bridges the river" {
  set_time_limit(720s)
  tab = open_page(gpu: :drawing)

  // Ropes would hide the bridge, so the fleet is sent home first.
  tab.type("Vans", "1")
  tab.click("Fast")
  skip(tab, 25s)
  river = color_on(tab, vec2(-90, 420))
  expect river.b > 60 and river.b > river.r * 3
  park = color_on(tab, cell(17, 12).place())
  expect park.g > Int(park.r) + 10 and park.g >= park.b
  bridge = color_on(tab, cell(9, 9).place().mix(cell(11, 9).place(), 0.55))
  expect bridge.r > 30 and bridge.b < Int(bridge.r) * 2
  expect tab.texts(css(".district")).size == 6
}

test "the vans are where the service has them" {
  set_time_limit(720s)
  (tab, world) = (open_page(gpu: :drawing), twin_world())
  loaded = world.bodies.filter(body => body.riders.size > 0).map(body => body.pose_at(world.part))
  is_ivory = loaded.map(pose => {
    color = color_on(tab, pose.at + pose.forward * 30)
    min(color.r, color.b) > 120
  })

  expect is_ivory.count(it => it) * 10 >= loaded.size * 8 > 100
}

test "a lone rider leaves a thread in their own color" {
  set_time_limit(720s)
  (tab, world) = (open_page(gpu: :drawing), twin_world())
  lone = world.bodies.filter(body => body.riders.size == 1 and body.speed() > 3)
  skip(tab, 1500ms)
  expect are_mostly(
    lone.map(body => has_hue(color_on(tab, body.pose.at), dyes.color_of(body.riders[0])))
  )
}

test "riders who share a van leave a rope with each of their colors" {
  set_time_limit(720s)
  tab = open_page(gpu: :drawing)
  var world = twin_world(), path = List<Vec2>()
  van = world.bodies.find_where(body => body.riders.size > 1 and body.speed() > 8)
    else panic("no shared van is on an avenue")
  riders = copy world.bodies[van].riders
  for _ in 0..14 {
    path.push(world.place_of(van))
    world.advance(1)
  }

  skip(tab, 1500ms)
  colors = path.map(at => color_on(tab, at))
  for dye in riders {
    expect colors.any(color => has_hue(color, dyes.color_of(dye)))
  }
}

test "an empty van leaves gray smoke" {
  set_time_limit(720s)
  (tab, world) = (open_page(gpu: :drawing), twin_world())
  empty = world.bodies.filter(body => body.riders.is_empty() and body.speed() > 3)
  skip(tab, 1500ms)
  colors = empty.map(body => color_on(tab, body.pose.at))
  expect are_mostly(colors.map(color => color.g > 70 and vividness(color) < 20))
}

// The marks that the twin world has for its riders, of one shape and at full strength.
fn rider_marks(world: World, shape: Shape) -> List<Mark> {
  var all = List<Mark>()
  van_places = world.bodies.map(body => body.pose.at)
  for _, rider in world.riders { rider.add_marks(edit all, van_places, world.now()) }
  all.filter(mark => mark.shape == shape and mark.color.a > 0.9)
}

test "riders show in their own colors as they walk and wait" {
  set_time_limit(720s)
  (tab, world) = (open_page(gpu: :drawing), twin_world())
  people = rider_marks(world, :dot)
  expect are_mostly(people.map(dot => has_hue(color_on(tab, dot.from), dot.color.rgb())))
}

test "a request sparks at the rider's door" {
  set_time_limit(720s)
  tab = open_page(gpu: :drawing)
  var world = twin_world()
  while not rider_marks(world, :spark).any(spark => spark.part < 0.2) {
    wait(frame)
    world.advance(seconds_a_frame)
  }

  for _, rider in world.riders {
    if not 0 <= world.now() - F32(rider.journey.asked_at) < 4 { continue }
    flash = color_on(tab, world.city.corners[rider.journey.request.from])
    expect min(flash.r, min(flash.g, flash.b)) > 200
  }
}

// ## Without a GPU

test "without a GPU, the page says what it needs" {
  set_time_limit(120s)
  tab = open_page()
  wait(1s)
  expect tab.is_visible("This page needs WebGPU.")
}

test "the planner's meeting points are drawn again after the GPU is lost" {
  set_time_limit(720s)
  tab = open_page(gpu: :drawing)
  corner = cell(12, 2).place()
  click_on(tab, corner)
  point_to(tab, vec2(0, 900))
  tab.lose_gpu(missing_for: 1s)
  wait(3s)
  expect has_hue(color_on(tab, corner), signs.mint)
}
