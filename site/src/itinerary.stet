// One van's plan, as it's shown to someone who's following the van.
import shading { Vec2, white }
import ./rules/plan { Errand }
import ./scene/dyes { Dye }
import ./scene/marks
import ./scene/signs { Signs }
import ./world { World }

pub data Call { rider: Int, errand: Errand, dye: Dye, at: Vec2, expected: Int, promised: Int }

// `route` runs from the van through each of its calls.
pub data Itinerary { van: Size, aboard: Int, seats: Int, calls: List<Call> = [], route: List<Vec2> }

pub fn Itinerary.of(world: World, number: Size) -> Itinerary {
  van = world.service.vans[number]
  route: List<Vec2> = [world.place_of(number), world.city.corners[van.spot.corner]]
  var itinerary = Itinerary { van: number, aboard: van.aboard.size, seats: van.seats, route }
  var outset = van.outset()
  for stop in van.stops {
    way = van.routes.value.path(outset.spot.corner, stop.corner)
    itinerary.route.append(way[1..].map(corner => world.city.corners[corner]))
    outset = outset.after(van.routes.value, stop)
    itinerary.calls.push(Call {
      rider: stop.rider,
      errand: stop.errand,
      dye: world.riders.get(stop.rider)?.dye else panic("everyone in a plan is on the map"),
      at: world.city.corners[stop.corner],
      expected: outset.time,
      promised: stop.due,
    })
  }

  itinerary
}

// Calls at the same corner get wider and wider rings.
pub fn Itinerary.add_signs(self, edit signs: Signs) {
  if not @calls.is_empty() {
    marks.add_path(edit signs.standing, :footsteps, @route.reversed(), 3.4, white.opaque())
  }

  signs.standing.push(marks.round(:ring, @route[0], 42, white.opaque()))
  for number, call in @calls {
    radius = 16 + F32(@calls[..number].count(earlier => earlier.at == call.at)) * 8
    signs.standing.push(marks.round(:pin, call.at, radius, dyes.color_of(call.dye).opaque()))
  }
}
