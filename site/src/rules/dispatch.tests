import ./fixtures { RingCorner, ring_road, trip }
import ./routes { Corner }

const seats = 2

type Slack = Int where 0 <= it <= 12

type Move =
  | request(from: RingCorner, to: RingCorner, slack: Slack)
  | drive(Slack)
  | close(RingCorner)

fn parked_at(corners: [Corner]) -> List<Van> {
  ring = Frozen.of(ring_road())
  corners.map(corner => Van(ring, seats, corner, 0))
}

test "a van that's already going that way beats a nearer one that's idle" {
  var vans = parked_at([0, 1])
  expect offer(edit vans, [0], trip(1, 0, 4))?.van == 0
  bid = offer(edit vans, [1, 0], trip(2, 1, 3))
  expect bid?.van == 0 and bid?.cost == 60
  expect vans[0].stops.map(stop => stop.rider) == [1, 2, 2, 1]
}

test "only the vans that are considered can win" {
  var vans = parked_at([1, 6])
  expect offer(edit vans, [1], trip(1, 1, 3))?.van == 1
  expect offer(edit vans, [], trip(2, 1, 3)) is none
}

test "a third rider is turned away from two seats" {
  var vans = parked_at([0])
  winners = [1, 2, 3].map(rider => offer(edit vans, [0], trip(rider, 0, 2, arrive_by: 400))?.van)
  expect winners == [some(0), some(0), none]
}

// Any number of trips from a corner to itself fit in one plan, and hundreds would take minutes.
type Moves = List<Move> where it.size <= 64

// This keeps its own account of who's where, from what the vans say that they did.
test "whoever is accepted is picked up once, and then dropped off on time" (moves: Moves) {
  var vans = parked_at([0, 5])
  var waiting = Map<Int, Trip>()
  var riding = Map<Int, (Int, Trip)>()
  var now = 0
  for rider, move in moves + [Move.drive(12), :drive(12)] {
    match move {
      :request(from, to, slack) => {
        asked = trip(rider, from, to, arrive_by: now + slack * 150, ready_at: now)
        if offer(edit vans, [0, 1], asked) is not none { waiting[rider] = asked }
      }
      :close(corner) => for edit van in vans {
        _ = van.try_routes(Frozen.of(ring_road(closed: corner)))
      }
      :drive(hundreds) => now += hundreds * 100
    }

    for number, edit van in vans {
      while van.time < now {
        :serve(stop) = van.act(none) else continue
        if stop.errand == :pick_up {
          asked = waiting.swap_remove(stop.rider) else panic("nobody was waiting")
          expect van.spot.corner == asked.from and van.time >= asked.ready_at
          riding[stop.rider] = (number, asked)
          expect riding.count((_, ride) => ride.0 == number) <= seats
        } else {
          (carrier, asked) = riding.swap_remove(stop.rider) else panic("nobody was riding")
          expect carrier == number and van.spot.corner == asked.to and van.time <= asked.arrive_by
        }
      }
    }
  }

  expect waiting.size == 0 and riding.size == 0
}
