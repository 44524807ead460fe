// A van may pass a barrier to keep a promise that it made before the street was closed. This file
// holds it to the barriers that it can't do without.
import ./plan { Stop, halt_seconds, is_on_time }
import ./routes { Corner, Link, Routes, is_street }
import ./van { Van }

// Each street on the van's map is open, or else someone would be late without it.
pub spec fn needs_each_barrier(van: Van, open: [Link]) -> Bool {
  every link in van.routes.value.links { open.has(link) or needs(van, link, open) }
}

// The van would be late even if it could use every open street, and all the rest of its own map.
spec fn needs(van: Van, barrier: Link, open: [Link]) -> Bool {
  own = van.routes.value
  any without: Routes {
    without.corner_count == own.corner_count
      and knows_the_way(without, van.stops)
      and (every link in open { without.links.has(link) })
      and (every link in own.links { link == barrier or without.links.has(link) })
      and not is_on_time(without, van.spot, van.time, van.stops)
  }
}

// The map has a quickest way to each of these stops that's on it.
pub spec fn knows_the_way(map: Routes, stops: [Stop]) -> Bool {
  every stop in stops { map.has_goal(stop.corner) or stop.corner >= map.corner_count }
}

// Takes closed streets off the van's map until it needs all that are left. The van takes nobody new
// meanwhile, so the maps that it tries only lead to its own stops, and are quick to find.
pub fn shed(edit van: Van, open: [Link]) {
  claim needs_each_barrier(van, open) and has_only_changed_maps(old van, van, open)
  claim if knows_the_way(old van.routes.value, van.stops) {
    knows_the_way(van.routes.value, van.stops)
  }

  claim terminates

  (corner_count, goals) = (van.routes.value.corner_count, van.stops.map(stop => stop.corner))
  var barriers = van.routes.value.links.filter(link => not open.has(link))

  // Those that aren't on its way can all go at once.
  ahead = on_the_way(van, barriers)
  if van.try_routes(map_of(goals, corner_count, open + ahead)) { barriers = ahead }

  // A barrier that's needed is still needed once another has gone, so each is tried just once.
  var needed = 0
  while needed < barriers.size {
    decreases barriers.size - needed
    invariant 0 <= needed <= barriers.size and van.routes.value.corner_count == corner_count
    invariant every link in van.routes.value.links { open.has(link) or barriers.has(link) }
    invariant every link in barriers { van.routes.value.links.has(link) }
    invariant every at in 0..needed { needs(van, barriers[at], open) }

    others = barriers[..needed] + barriers[needed + 1..]
    if van.try_routes(map_of(goals, corner_count, open + others)) {
      barriers = others
    } else {
      needed += 1
    }
  }
}

// The van is as it was, and each street on its map is open or was there before.
pub spec fn has_only_changed_maps(before: Van, after: Van, open: [Link]) -> Bool {
  (after.spot, after.time, after.stops, after.seats)
      == (before.spot, before.time, before.stops, before.seats)
    and identical(after.aboard, before.aboard)
    and every link in after.routes.value.links {
      open.has(link) or before.routes.value.links.has(link)
    }
}

// The streets that are on a quickest way to one of the van's stops from the one before. A way takes
// as long in either direction, so both parts are timed from the street outward.
fn on_the_way(van: Van, streets: [Link]) -> List<Link> {
  claim every street in result { streets.has(street) }

  corners = [van.spot.corner] + van.stops.map(stop => stop.corner)
  map = map_of(corners, van.routes.value.corner_count, van.routes.value.links)
  streets.filter(street => is_between(corners, street, map.value))
}

fn is_between(corners: [Corner], street: Link, map: Routes) -> Bool {
  for leg in 1..corners.size {
    (from, to) = (corners[leg - 1], corners[leg])
    for (near, far) in [(street.a, street.b), (street.b, street.a)] {
      by_street = Int(map.seconds(near, from)) + street.seconds + map.seconds(far, to)
      if by_street == map.seconds(from, to) { return true }
    }
  }

  false
}

fn map_of(goals: [Corner], corner_count: Size, take links: List<Link>) -> Frozen<Routes> {
  claim result.value.corner_count == corner_count and result.value.links == links
  claim every goal in goals { result.value.has_goal(goal) }

  Frozen.of(Routes.toward(goals, corner_count, links) else panic("open streets reach every corner"))
}

// ## Between barriers

// Open streets never make up for lost time, so there's nothing to shed until a barrier is passed.
pub proof fn still_needs_each(before: Van, after: Van, open: [Link]) {
  require needs_each_barrier(before, open) and is_one_act(before, after, open)
  claim needs_each_barrier(after, open)

  prove every map: Routes {
    if map.corner_count == before.routes.value.corner_count
        and knows_the_way(map, before.stops)
        and (every link in open { map.links.has(link) })
        and is_on_time(map, after.spot, after.time, after.stops) {
      is_on_time(map, before.spot, before.time, before.stops)
    }
  } by {
    was_on_time(map, before, after, open)
  }
}

proof fn was_on_time(map: Routes, before: Van, after: Van, open: [Link]) {
  require is_one_act(before, after, open) and is_on_time(map, after.spot, after.time, after.stops)
  require map.corner_count == before.routes.value.corner_count and knows_the_way(map, before.stops)
  require every link in open { map.links.has(link) }
  claim is_on_time(map, before.spot, before.time, before.stops)

  if after.stops == before.stops and before.stops.first() is some(stop) {
    (from, to) = (before.spot.corner, after.spot.corner)
    if from != to {
      // The street that it drove is on this map too, so it was no short cut.
      routes.no_street_is_quicker(map, from, to, after.time - before.time, stop.corner)
    }

    plan.sooner_is_no_worse(map, before.stops, before.spot, before.time, after.spot, after.time)
  }
}

// The van has made a stop, waited, pulled in, or driven one of the open streets.
pub spec fn is_one_act(before: Van, after: Van, open: [Link]) -> Bool {
  if not identical(after.routes, before.routes) { return false }
  stop = before.stops.first() else return true
  (from, to, seconds) = (before.spot.corner, after.spot.corner, after.time - before.time)
  if after.stops != before.stops {
    before.stops == [stop] + after.stops
      and before.spot == after.spot == stop.spot()
      and seconds == 0
      and stop.not_before <= before.time <= stop.due
  } else if from == to {
    seconds
      >= if after.spot.has_pulled_in and not before.spot.has_pulled_in { halt_seconds } else { 0 }
  } else {
    is_street(open, from, to, seconds)
      and not after.spot.has_pulled_in
      and stop.corner < before.routes.value.corner_count
  }
}
