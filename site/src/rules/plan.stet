// A van's plan is its list of stops. This file says what makes a plan a valid one. Times are whole
// seconds on the city's clock.
import ./routes { Corner, Routes }

// How long it takes to pull in to the curb. Riders who use the same corner share one halt, which is
// part of what a meeting point saves.
pub const halt_seconds = 30

pub type Errand = pick_up | drop_off

// `due` is the time that the rider was promised. The van waits if it's there before `not_before`.
pub data Stop { rider: Int, errand: Errand, corner: Corner, not_before: Int, due: Int }

pub data Spot { corner: Corner, has_pulled_in: Bool }

pub fn Stop.spot(self) -> Spot { Spot { corner: @corner, has_pulled_in: true } }

pub fn Stop.seats_taken(self) -> Int {
  if @errand == :pick_up { 1 } else { -1 }
}

// ## The rules

pub spec fn served_at(routes: Routes, spot: Spot, time: Int, stop: Stop) -> Int {
  travel = if spot == stop.spot() {
    0
  } else {
    routes.seconds(spot.corner, stop.corner) + halt_seconds
  }

  max(time + travel, stop.not_before)
}

// A van that sets out from this spot at this time makes every stop by the time that was promised.
pub spec fn is_on_time(routes: Routes, spot: Spot, time: Int, stops: [Stop]) -> Bool {
  stop = stops.first() else return true
  served = served_at(routes, spot, time, stop)
  served <= stop.due and is_on_time(routes, stop.spot(), served, stops[1..])
}

// So none of its promises has run out yet.
pub proof fn none_is_overdue(routes: Routes, spot: Spot, time: Int, stops: [Stop]) {
  require is_on_time(routes, spot, time, stops)
  claim every stop in stops { stop.due >= time }

  if stops.first() is some(stop) {
    none_is_overdue(routes, stop.spot(), served_at(routes, spot, time, stop), stops[1..])
  }
}

// A van that would make the first stop no later than another is on time if the other is.
pub proof fn sooner_is_no_worse(
  routes: Routes,
  stops: [Stop],
  spot: Spot,
  time: Int,
  other_spot: Spot,
  other_time: Int,
) {
  require is_on_time(routes, other_spot, other_time, stops)
  require if stops.first() is some(stop) {
    served_at(routes, spot, time, stop) <= served_at(routes, other_spot, other_time, stop)
  }

  claim is_on_time(routes, spot, time, stops)

  if stops.first() is some(stop) {
    (ours, theirs) =
      (served_at(routes, spot, time, stop), served_at(routes, other_spot, other_time, stop))
    sooner_is_no_worse(routes, stops[1..], stop.spot(), ours, stop.spot(), theirs)
  }
}

// When such a van makes its last stop.
pub spec fn end_time(routes: Routes, spot: Spot, time: Int, stops: [Stop]) -> Int {
  stop = stops.first() else return time
  end_time(routes, stop.spot(), served_at(routes, spot, time, stop), stops[1..])
}

// A van with this many seats free never has more riders than seats.
pub spec fn has_room(free_seats: Int, stops: [Stop]) -> Bool {
  stop = stops.first() else return free_seats >= 0
  free_seats >= 0 and has_room(free_seats - stop.seats_taken(), stops[1..])
}

// The fewest free seats with which a van could make these stops.
pub fn room_needed(stops: [Stop]) -> Int {
  claim has_room(result, stops) and not has_room(result - 1, stops)

  stop = stops.first() else return 0
  later = room_needed(stops[1..])
  needed = max(stop.seats_taken() + later, 0)
  proof more_room_is_no_worse(stops[1..], later, needed - stop.seats_taken())
  needed
}

pub proof fn more_room_is_no_worse(stops: [Stop], fewer: Int, more: Int) {
  require fewer <= more and has_room(fewer, stops)
  claim has_room(more, stops)

  if stops.first() is some(stop) {
    more_room_is_no_worse(stops[1..], fewer - stop.seats_taken(), more - stop.seats_taken())
  }
}

// ## Checking a plan

// Where a van is, or soon will be, when it's next free to change its mind.
pub data Outset { spot: Spot, time: Int, free_seats: Int }

pub spec fn is_valid(routes: Routes, outset: Outset, stops: [Stop]) -> Bool {
  is_on_time(routes, outset.spot, outset.time, stops) and has_room(outset.free_seats, stops)
}

pub fn Outset.after(self, routes: Routes, stop: Stop) -> Outset {
  claim result.time == served_at(routes, @spot, @time, stop)

  var time = @time
  if @spot != stop.spot() {
    time += routes.seconds(@spot.corner, stop.corner) + halt_seconds
  }

  Outset {
    spot: stop.spot(),
    time: max(time, stop.not_before),
    free_seats: @free_seats - stop.seats_taken(),
  }
}

// Returns when the plan would end, or none if it would break a promise or exceed the seats.
pub fn rehearse(routes: Routes, outset: Outset, stops: [Stop]) -> Int? {
  claim (result is not none) == is_valid(routes, outset, stops)
  claim if result is some(end) { end == end_time(routes, outset.spot, outset.time, stops) }

  var now = outset
  for at, stop in stops {
    invariant is_valid(routes, now, stops[at..]) == is_valid(routes, outset, stops)
    invariant end_time(routes, now.spot, now.time, stops[at..])
      == end_time(routes, outset.spot, outset.time, stops)

    if now.free_seats < 0 { return none }
    now = now.after(routes, stop)
    if now.time > stop.due { return none }
  }

  if now.free_seats < 0 { none } else { now.time }
}
