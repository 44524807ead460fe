// What a fleet may do, in the terms that service.stet's claims use. None of this is ever run.
import ../rules/dispatch { Bid, cannot_beat, has_accepted, is_booked }
import ../rules/plan { Stop, is_on_time }
import ../rules/routes { Corner, Routes, is_street }
import ../rules/van { Van }
import ./scenario { Journey }
import ./service { Event, Service }

pub spec fn would_be_late(van: Van, routes: Frozen<Routes>) -> Bool {
  not is_on_time(routes.value, van.spot, van.time, van.stops)
}

// ## Driving

// `vans` is the fleet as it stood before this second.
pub spec fn is_lawful(event: Event, vans: [Van], current: Frozen<Routes>, clock: Int) -> Bool {
  match event {
    :drove(number, _, _, _, _) | :served(number, _) => {
      number < vans.size and may_do(event, number, vans[number], current, clock)
    }
    :offered(_, _, _) => false
  }
}

// A van acts where it is, and only once it has got there. It drives an open street in that street's
// time, or else a street of its own map if the current one would make someone late. It makes a stop
// that it had planned, within the times that the rider was given.
pub spec fn may_do(
  event: Event,
  number: Size,
  van: Van,
  current: Frozen<Routes>,
  clock: Int,
) -> Bool {
  van.time == clock and match event {
    :drove(who, from, to, seconds, riders) => {
      is_open = is_street(current.value.links, from, to, seconds)
      is_needed =
        would_be_late(van, current) and is_street(van.routes.value.links, from, to, seconds)
      who == number and from == van.spot.corner and riders <= van.seats and (is_open or is_needed)
    }
    :served(who, stop) => {
      is_in_time = stop.not_before <= clock <= stop.due
      who == number and stop.corner == van.spot.corner and van.stops.has(stop) and is_in_time
    }
    :offered(_, _, _) => false
  }
}

// Each stop is still planned or has been made, and there are no new ones.
pub spec fn is_accounted_for(number: Size, before: [Stop], after: [Stop], events: [Event]) -> Bool {
  (every stop in before { after.has(stop) or events.has(:served(number, stop)) })
    and every stop in after { before.has(stop) }
}

// The van is where it was, or else an event says that it drove from there, and for how long.
pub spec fn has_moved_openly(number: Size, before: Van, after: Van, events: [Event]) -> Bool {
  (from, to) = (before.spot.corner, after.spot.corner)
  from == to or any event in events {
    event is :drove(who, start, end, seconds, _)
      and (who, start, end) == (number, from, to)
      and after.time == before.time + seconds
  }
}

// ## Offers

// A van that's on duty, and has no need of a closed street or of an extra seat.
pub spec fn is_available(service: Service, number: Int) -> Bool {
  0 <= number < min(service.fleet_size, service.vans.size)
    and not would_be_late(service.vans[number], service.scenario.routes)
    and service.vans[number].seats == service.seats
}

// When a van could be at a corner. If its seats are all spoken for, it finishes its plan first.
pub spec fn could_reach(corner: Corner, van: Van) -> Int {
  map = van.routes.value
  if van.stops.last() is some(last)
      and van.stops.count(stop => stop.errand == :drop_off) >= van.seats {
    return plan.end_time(map, van.spot, van.time, van.stops) + map.seconds(last.corner, corner)
  }

  van.time + map.seconds(van.spot.corner, corner)
}

// These are the ten available vans that could be there soonest, or all of them if there are fewer.
pub spec fn are_best_placed(considered: [Size], service: Service, corner: Corner) -> Bool {
  considered.size <= 10
    and (every i, number in considered {
      is_available(service, number) and not considered[..i].has(number)
    })
    and every other, van in service.vans {
      if is_available(service, other) and not considered.has(other) {
        considered.size == 10 and every number in considered {
          could_reach(corner, service.vans[number]) <= could_reach(corner, van)
        }
      }
    }
}

// The trip is the one that the scenario promises. It went to the cheapest valid insertion among the
// best placed vans, and was only turned away if there was none. No other van changed.
pub spec fn is_fair(event: Event, before: Service, after: [Van]) -> Bool {
  :offered(journey, considered, winner) = event else return false
  (trip, vans) = (journey.trip, before.vans)
  if journey.asked_at != before.clock or not before.scenario.would_promise(journey) { return false }
  if after.size != vans.size or not are_best_placed(considered, before, trip.from) { return false }
  if any number, van in after { winner != number and not identical(van, vans[number]) } {
    return false
  }

  won = winner else return every number in considered { cannot_beat(vans[number], trip, none) }
  considered.has(won) and is_booked(trip, after[won].stops) and any bid: Bid {
    has_accepted(vans[won], after[won], trip, bid)
      and every number in considered { cannot_beat(vans[number], trip, bid) }
  }
}
