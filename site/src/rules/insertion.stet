// Fitting a new rider's pickup and drop-off among the stops that a van already has.
import ./plan { Outset, Stop, end_time, is_valid, rehearse }
import ./routes { Corner, Routes }

// The rider will be at `from` at `ready_at`, and is promised the other two times.
pub data Trip { rider: Int, from: Corner, to: Corner, ready_at: Int, board_by: Int, arrive_by: Int }

pub fn Trip.pickup(self) -> Stop {
  Stop { rider: @rider, errand: :pick_up, corner: @from, not_before: @ready_at, due: @board_by }
}

pub fn Trip.drop_off(self) -> Stop {
  Stop { rider: @rider, errand: :drop_off, corner: @to, not_before: @ready_at, due: @arrive_by }
}

// The plan with the trip's pickup after `first` of its stops, and the drop-off after `second`.
pub spec fn woven(stops: [Stop], trip: Trip, first: Int, second: Int) -> [Stop] {
  require 0 <= first <= second <= stops.size

  stops[..first] + [trip.pickup()] + stops[first..second] + [trip.drop_off()] + stops[second..]
}

pub fn weave(stops: [Stop], trip: Trip, first: Size, second: Size) -> List<Stop> {
  require first <= second <= stops.size
  claim result == woven(stops, trip, first, second)

  var longer = List<Stop>()
  longer.extend(stops[..first])
  longer.push(trip.pickup())
  longer.extend(stops[first..second])
  longer.push(trip.drop_off())
  longer.extend(stops[second..])
  longer
}

// `end` is when the longer plan would end.
pub data Insertion { first: Size, second: Size, end: Int }

// The valid insertion that ends soonest, or none if none is valid.
pub fn cheapest(routes: Routes, outset: Outset, stops: [Stop], trip: Trip) -> Insertion? {
  claim if result is some(best) { is_true_to(best, routes, outset, stops, trip) }
  claim every i in 0..=stops.size {
    every j in i..=stops.size {
      is_no_worse(result, routes, outset, woven(stops, trip, i, j))
    }
  }

  var best: Insertion? = none
  for first in 0..stops.size + 1 {
    for second in first..stops.size + 1 {
      // No insertion that has been tried so far beats the best.
      invariant every i in 0..first {
        every j in i..=stops.size { is_no_worse(best, routes, outset, woven(stops, trip, i, j)) }
      }

      invariant every j in first..second {
        is_no_worse(best, routes, outset, woven(stops, trip, first, j))
      }

      end = rehearse(routes, outset, weave(stops, trip, first, second)) else continue
      if best is some(found) and found.end <= end { continue }
      best = Insertion { first, second, end }
    }
  }

  best
}

// The insertion is valid, and really ends when it says.
pub spec fn is_true_to(
  insertion: Insertion,
  routes: Routes,
  outset: Outset,
  stops: [Stop],
  trip: Trip,
) -> Bool {
  if not insertion.first <= insertion.second <= stops.size { return false }
  longer = woven(stops, trip, insertion.first, insertion.second)
  is_valid(routes, outset, longer)
    and insertion.end == end_time(routes, outset.spot, outset.time, longer)
}

// If the rival plan is valid, then an insertion was found, and it ends no later than the rival.
pub spec fn is_no_worse(best: Insertion?, routes: Routes, outset: Outset, rival: [Stop]) -> Bool {
  if is_valid(routes, outset, rival) {
    best is some(found) and found.end <= end_time(routes, outset.spot, outset.time, rival)
  }
}
