import ./fixtures { ring_road, trip }
import ./insertion

fn van_with(trips: [Trip]) -> Van {
  var van = Van(Frozen.of(ring_road()), 2, 0, 0)
  for offered in trips {
    place = insertion.cheapest(van.routes.value, van.outset(), van.stops, offered)
      else panic("it should fit")
    if not van.knows(offered.rider) { van.accept(offered, place) }
  }

  van
}

// Runs the plan to its end, and lists each stop that's made.
fn diary(edit van: Van) -> List<Text> {
  var lines = List<Text>()
  while not van.stops.is_empty() {
    if van.act(none) is :serve(stop) {
      lines.push("{van.time}: {stop.errand.name} {stop.rider} at {van.spot.corner}")
    }
  }

  lines
}

test "a van makes its stops in order, at the times that were planned" {
  var van = van_with([trip(1, 0, 4), trip(2, 1, 3, ready_at: 200)])
  expect van.end() == 560
  expect diary(edit van)
    == ["0: pick_up 1 at 0", "200: pick_up 2 at 1", "430: drop_off 2 at 3", "560: drop_off 1 at 4"]
  expect van.aboard.size == 0
}

test "a van with no plan drives to its haunt, and parks there" {
  var van = van_with([])
  acts = [van.act(8), van.act(8), van.act(8), van.act(8)]
  expect acts == [Act.drive(0, 9), :drive(9, 8), :pull_in, :wait]
  expect van.time == 231
}

test "a van goes round a closed street if there's time" {
  var van = van_with([trip(1, 0, 4, arrive_by: 630)])
  expect van.try_routes(Frozen.of(ring_road(closed: 2)))
  expect diary(edit van).last() == "630: drop_off 1 at 4"
}

test "a van keeps to its old map if going round would break a promise" {
  var van = van_with([trip(1, 0, 4, arrive_by: 629)])
  expect not van.try_routes(Frozen.of(ring_road(closed: 2)))
  expect diary(edit van).last() == "430: drop_off 1 at 4"
}

test "a van that's made smaller keeps just the seats that its plan still needs" {
  var van = van_with([trip(1, 0, 4), trip(2, 1, 3)]), sizes = List<Int>()
  while not van.stops.is_empty() {
    if van.act(none) is not :serve(_) { continue }
    van.resize(1)
    sizes.push(van.seats)
  }

  // The second seat is kept for a rider who has yet to get in.
  expect sizes == [2, 2, 1, 1]
  van.resize(6)
  expect van.seats == 6
}

test "riders who take turns need only one seat" {
  var van = van_with([trip(1, 0, 1), trip(2, 2, 3)])
  van.resize(1)
  expect (van.seats, van.stops.size) == (1, 4)
}
