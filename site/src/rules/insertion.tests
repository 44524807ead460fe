import ./fixtures { ring_road, trip }
import ./plan { Spot }

fn parked(free_seats: Int) -> Outset {
  Outset { spot: Spot { corner: 0, has_pulled_in: true }, time: 0, free_seats }
}

fn alone(only: Trip) -> List<Stop> { [only.pickup(), only.drop_off()] }

test "a rider who's on the way costs only two halts" {
  stops = alone(trip(1, 0, 4))
  expect rehearse(ring_road(), parked(2), stops) == 430
  expect cheapest(ring_road(), parked(2), stops, trip(2, 1, 3))
    == Insertion { first: 1, second: 1, end: 490 }
}

test "riders who share both corners cost nothing" {
  expect cheapest(ring_road(), parked(2), alone(trip(1, 0, 4)), trip(2, 0, 4))?.end == 430
}

test "a promise can be met to the second, and can't be missed by one" {
  expect cheapest(ring_road(), parked(2), alone(trip(1, 0, 4, arrive_by: 490)), trip(2, 1, 3))
    == Insertion { first: 1, second: 1, end: 490 }
  expect cheapest(ring_road(), parked(2), alone(trip(1, 0, 4, arrive_by: 489)), trip(2, 1, 3))
    == Insertion { first: 1, second: 2, end: 590 }
}

test "with one seat, the second rider has to wait for the first to get out" {
  expect cheapest(ring_road(), parked(1), alone(trip(1, 0, 4)), trip(2, 1, 3))
    == Insertion { first: 2, second: 2, end: 990 }
}

test "a van waits for a rider who's still walking" {
  expect cheapest(ring_road(), parked(1), [], trip(1, 1, 2, ready_at: 500))?.end == 630
}

test "a trip that can't be made in time isn't inserted" {
  expect cheapest(ring_road(), parked(1), [], trip(1, 1, 2, arrive_by: 259)) is none
}
