// Offering a trip to several vans, and giving it to the one that can fit it in most cheaply.
import ./insertion { Insertion, Trip, is_true_to, woven }
import ./plan { Stop, end_time, has_room, is_on_time }
import ./van { Van }

// `van` is a position in the fleet, and `cost` is how many seconds the trip adds to its work.
pub data Bid { van: Size, place: Insertion, cost: Int }

// How much later the van would finish if it followed this plan in place of its own.
pub spec fn added_seconds(van: Van, stops: [Stop]) -> Int {
  end_time(van.routes.value, van.spot, van.time, stops)
    - end_time(van.routes.value, van.spot, van.time, van.stops)
}

pub spec fn could_follow(van: Van, stops: [Stop]) -> Bool {
  is_on_time(van.routes.value, van.spot, van.time, stops)
    and has_room(van.seats - van.aboard.size, stops)
}

// If the van has any valid way to fit the trip in, then there's a bid, and it costs no more.
pub spec fn cannot_beat(van: Van, trip: Trip, bid: Bid?) -> Bool {
  every i in 0..=van.stops.size {
    every j in i..=van.stops.size {
      if could_follow(van, woven(van.stops, trip, i, j)) {
        bid is some(won) and won.cost <= added_seconds(van, woven(van.stops, trip, i, j))
      }
    }
  }
}

// Returns the winning bid, or none if the trip had to be turned away.
pub fn offer(edit vans: List<Van>, considered: [Size], trip: Trip) -> Bid? {
  proved require every number in considered {
    number < vans.size and not vans[number].knows(trip.rider)
  }

  claim vans.size == old vans.size
  claim every number in considered { cannot_beat((old vans)[number], trip, result) }
  claim if result is some(bid) {
    considered.has(bid.van) and has_accepted((old vans)[bid.van], vans[bid.van], trip, bid)
  }

  claim every number, van in vans { result?.van == number or identical(van, (old vans)[number]) }

  // Nobody is dropped from a plan or given a later time to make room.
  claim every number, van in old vans {
    every stop in van.stops { vans[number].stops.has(stop) }
  }

  // The new rider's stops are at the corners and times that the trip asked for.
  claim if result is some(bid) { is_booked(trip, vans[bid.van].stops) }

  bid = try best_bid(vans, considered, trip)
  vans[bid.van].accept(trip, bid.place)
  bid
}

// This doesn't use Trip's own methods, so that it would catch a slip in them.
pub spec fn is_booked(trip: Trip, stops: [Stop]) -> Bool {
  pickup = Stop {
    rider: trip.rider,
    errand: :pick_up,
    corner: trip.from,
    not_before: trip.ready_at,
    due: trip.board_by,
  }

  drop_off = Stop { ..pickup, errand: :drop_off, corner: trip.to, due: trip.arrive_by }
  stops.has(pickup) and stops.has(drop_off)
}

// The van has the trip woven into its plan, at the cost that was bid, and is otherwise as it was.
pub spec fn has_accepted(before: Van, after: Van, trip: Trip, bid: Bid) -> Bool {
  bid.place.first <= bid.place.second <= before.stops.size
    and after.stops == woven(before.stops, trip, bid.place.first, bid.place.second)
    and bid.cost == added_seconds(before, after.stops)
    and (after.spot, after.time, after.seats) == (before.spot, before.time, before.seats)
    and identical(after.aboard, before.aboard)
    and identical(after.routes, before.routes)
}

// Of equal bids, the first one wins.
fn best_bid(vans: [Van], considered: [Size], trip: Trip) -> Bid? {
  proved require every number in considered { number < vans.size }
  claim every number in considered { cannot_beat(vans[number], trip, result) }
  claim if result is some(bid) {
    considered.has(bid.van) and is_honest(bid, vans[bid.van], trip)
  }

  var best: Bid? = none
  for number in considered {
    bid = bid_of(vans[number], number, trip) else continue
    if best is some(leader) and leader.cost <= bid.cost { continue }
    best = bid
  }

  best
}

fn bid_of(van: Van, number: Size, trip: Trip) -> Bid? {
  claim cannot_beat(van, trip, result)
  claim if result is some(bid) { bid.van == number and is_honest(bid, van, trip) }

  place = try insertion.cheapest(van.routes.value, van.outset(), van.stops, trip)
  Bid { van: number, place, cost: place.end - van.end() }
}

spec fn is_honest(bid: Bid, van: Van, trip: Trip) -> Bool {
  is_true_to(bid.place, van.routes.value, van.outset(), van.stops, trip)
    and bid.cost == added_seconds(van, woven(van.stops, trip, bid.place.first, bid.place.second))
}
