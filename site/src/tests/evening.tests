// The map's own evening: its clock and figures, and what still happens while it's paused.
import shading { Vec2, vec2 }
import test_tabs { css, wait }
import ../city/island { cell }
import ../city/layout { District }
import ../page/tools { Tool }
import ../world { World }
import ./helpers/on_map { are_mostly, click_on, colors_on, differences }
import ./helpers/reading { evening_of }
import ./helpers/setup { frame, open_page, skip, twin_world }

with test_tabs

test "the panel has the figures of the last half hour, and the clock" {
  set_time_limit(720s)
  tab = open_page(gpu: :drawing, is_paused: true)
  total = twin_world(frames: 1).logbook.total()
  expect tab.texts(css("time")) == ["20:25"]
  expect tab.texts(css(".figures dd")) == [
    "{(100.0 * F64(total.accepted) / F64(total.asked)).to_fixed(0)}%",
    (F64(total.riding) / F64(total.driving)).to_fixed(1),
    "{(100.0 * F64(total.driving_empty) / F64(total.driving)).to_fixed(0)}%",
    "{(F64(total.walking) / F64(total.accepted) / 60.0).to_fixed(1)} min",
  ]

  skip(tab, 10s)
  expect tab.texts(css("time")) == ["20:25"]
}

test "with a tiny fleet, most requests are turned away" {
  set_time_limit(720s)
  tab = open_page(gpu: :drawing)
  tab.type("Vans", "3")
  tab.click("Fast")
  skip(tab, 30s)
  expect tab.texts(css("time")) == ["20:55"]
  served = tab.texts(css(".figures dd"))[0].strip_suffix("%")?.to_int()
  expect served is some(percent) and 0 < percent < 25
}

test "with no meeting points, nobody walks" {
  set_time_limit(720s)
  tab = open_page(gpu: :drawing)
  tab.click("Clear")
  tab.click("Fast")
  skip(tab, 31s)
  expect tab.is_visible("0 meeting points")
  expect tab.texts(css(".figures dd"))[3] == "0.0 min"
}

test "the floor changes nothing in the map's own evening" {
  set_time_limit(720s)
  figures = [0, 80].map(floor => {
    tab = open_page(gpu: :drawing)
    tab.type("Every area gets", "{floor}")
    tab.click("Fast")
    skip(tab, 5s)
    seen = evening_of(tab)
    tab.close()
    seen
  })

  expect figures[0] == figures[1] and figures[0].has("20:30")
}

// ## While paused

fn hood_of(world: World, van: Size) -> Vec2 {
  pose = world.bodies[van].pose_at(world.part)
  pose.at + pose.forward * 30
}

test "while paused, new vans appear and can be followed, and go when they're taken off" {
  set_time_limit(720s)
  tab = open_page(gpu: :drawing, is_paused: true)
  var world = twin_world()
  world.obey(world.service.scenario, 120, 6)
  starts = world.service.vans[100..].map(van => world.city.corners[van.spot.corner])
  hoods = starts.map(corner => corner + vec2(30, 0))
  before = colors_on(tab, hoods)
  tab.type("Vans", "120")
  skip(tab, 1s)
  expect are_mostly(differences(tab, hoods, before))
  expect tab.texts(css("time")) == ["20:25"]

  tab.click("Follow a van")
  click_on(tab, starts[19])
  wait(frame)
  expect tab.is_visible("Van 120")
    and tab.is_visible("It has no stops, and is waiting for an offer.")

  tab.type("Vans", "30")
  skip(tab, 1s)
  expect not differences(tab, hoods, before).has(true)
  expect tab.count(css(".van-card")) == 0
}

test "while paused, vans that are taken off duty go, unless they have a stop to make" {
  set_time_limit(720s)
  (tab, world) = (open_page(gpu: :drawing, is_paused: true), twin_world())
  hoods = List.filled_by(30, van => hood_of(world, van))
  before = colors_on(tab, hoods)
  tab.type("Vans", "1")
  skip(tab, 1s)
  should_go = List.filled_by(30, van => van > 0 and world.service.vans[van].stops.is_empty())
  expect should_go.has(true) and differences(tab, hoods, before) == should_go
}

test "crowds that are sent while paused are marked, until play lets them ask" {
  set_time_limit(720s)
  tab = open_page(gpu: :drawing, is_paused: true)
  venues = [cell(17, 1).place(), cell(6, 15).place()]
  (before, figures) = (colors_on(tab, venues), evening_of(tab))
  tab.click("Send a crowd")
  for sent, venue in venues {
    click_on(tab, venue)
    tab.hover("Pause")
    skip(tab, 1s)
    expect differences(tab, venues, before) == [true, sent == 1]
    expect evening_of(tab) == figures
  }

  marked = colors_on(tab, venues)
  tab.click("Normal")
  skip(tab, 4s)  // By now the sparks have burned out.
  expect differences(tab, venues, marked) == [true, true]
}

// The pointer is moved away, so that its preview can't be what's seen.
test "every tool's click shows on a paused map, and leaves the clock and the figures alone" {
  set_time_limit(720s)
  (tab, world) = (open_page(gpu: :drawing, is_paused: true), twin_world())
  figures = evening_of(tab)
  for tool in Tool.all {
    at = match tool {
      :points => cell(12, 2).place()
      :streets => cell(17, 15).place().mix(cell(18, 15).place(), 0.5)
      :follow => world.place_of(10)
      :crowd => District.docks.center.place()
    }

    nearby = List.filled_by(16, step => at + vec2(F32(step) * 4, 0))
    before = colors_on(tab, nearby)
    tab.click(tool.title)
    click_on(tab, at)
    tab.hover("Pause")
    skip(tab, 1s)
    expect (tool, differences(tab, nearby, before).has(true)) == (tool, true)
    expect evening_of(tab) == figures
  }
}
