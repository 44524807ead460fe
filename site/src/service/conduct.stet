// What a fleet may do, in the terms that service.stet's claims use. None of this is ever run.
import ../rules/plan { Stop, is_on_time }
import ../rules/routes { Routes, is_street }
import ../rules/van { Van }
import ./service { Event }

pub spec fn would_be_late(van: Van, routes: Frozen<Routes>) -> Bool {
  not is_on_time(routes.value, van.spot, van.time, van.stops)
}

// ## Driving

// `vans` is the fleet as it stood before this second.
pub spec fn is_lawful(event: Event, vans: [Van], current: Frozen<Routes>, clock: Int) -> Bool {
  match event {
    :drove(number, _, _, _, _) | :served(number, _) => {
      number < vans.size and may_do(event, number, vans[number], current, clock)
    }
    :offered(_, _, _) => false
  }
}

// A van acts where it is, and only once it has got there. It drives an open street in that street's
// time, or else a street of its old map if the current one would make someone late. It makes a stop
// that it had planned, within the times that the rider was given.
pub spec fn may_do(
  event: Event,
  number: Size,
  van: Van,
  current: Frozen<Routes>,
  clock: Int,
) -> Bool {
  van.time == clock and match event {
    :drove(who, from, to, seconds, riders) => {
      is_open = is_street(current.value.links, from, to, seconds)
      is_needed =
        would_be_late(van, current) and is_street(van.routes.value.links, from, to, seconds)
      who == number and from == van.spot.corner and riders <= van.seats and (is_open or is_needed)
    }
    :served(who, stop) => {
      is_in_time = stop.not_before <= clock <= stop.due
      who == number and stop.corner == van.spot.corner and van.stops.has(stop) and is_in_time
    }
    :offered(_, _, _) => false
  }
}

// Each stop is still planned or has been made, and there are no new ones.
pub spec fn is_accounted_for(number: Size, before: [Stop], after: [Stop], events: [Event]) -> Bool {
  (every stop in before { after.has(stop) or events.has(:served(number, stop)) })
    and every stop in after { before.has(stop) }
}
