import ./city/city { City }
import ./service/scenario { Scenario }

test "with no new riders, each call is made just when the itinerary expects" {
  city = City()
  var scenario = Scenario(city), world = World(city, scenario, 20, 6)
  scenario.requests_per_hour = 0
  world.obey(scenario, 20, 6)
  van = world.service.vans.find_where(van => van.stops.size >= 5) else panic("no van is busy")
  calls = Itinerary.of(world, van).calls
  for call in calls {
    expect call.expected <= call.promised
    if call.expected <= world.service.clock { continue }
    world.advance(F32(call.expected - world.service.clock - 1))
    expect Itinerary.of(world, van).calls.first() == call
    world.advance(1)
    expect not Itinerary.of(world, van).calls.has(call)
    expect (world.place_of(van) - call.at).length() < 45
  }
}

test "a van that has to pass a barrier is shown with its own route, times and promises" {
  city = City()
  var scenario = Scenario(city), world = World(city, scenario, 20, 6)
  for number, street in city.streets {
    if street.road == :avenue { _ = scenario.toggle_street(number) }
  }

  world.obey(scenario, 20, 6)
  var on_old_map = 0
  for number, van in world.service.vans {
    shown = Itinerary.of(world, number)
    expect shown.calls.map(call => call.promised) == van.stops.map(stop => stop.due)
    expect shown.calls.all(call => call.expected <= call.promised)
    if van.routes.value.links == scenario.routes.value.links { continue }
    var way: List<Int> = [van.spot.corner], clock = van.time, spot = van.spot
    for at, stop in van.stops {
      for corner in van.routes.value.path(spot.corner, stop.corner)[1..] { way.push(corner) }
      if spot != stop.spot() {
        clock += van.routes.value.seconds(spot.corner, stop.corner) + 30
      }

      (clock, spot) = (max(clock, stop.not_before), stop.spot())
      expect shown.calls[at].expected == clock
    }

    expect shown.route[1..] == way.map(corner => city.corners[corner])
    on_old_map += 1
  }

  expect on_old_map > 0
}
