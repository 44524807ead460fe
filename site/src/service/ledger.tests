import ../city/city { City }
import ../rules/insertion { Trip }
import ./demand { Request }
import ./meeting { Walk }

fn city_areas() -> Areas {
  city = City()
  Areas(city, city.walking_routes())
}

// The rider asks at 1000, and walks for 120 seconds to Downtown's middle and for 60 at the far end.
fn journey_from(door: Corner, rider: Int) -> Journey {
  Journey {
    request: Request { from: door, to: 200 },
    asked_at: 1000,
    first_walk: Walk { curb: 164, seconds: 120 },
    last_walk: Walk { curb: 199, seconds: 60 },
    trip: Trip { rider, from: 164, to: 199, ready_at: 1120, board_by: 1420, arrive_by: 2000 },
  }
}

test "a request belongs to the area of its door, wherever its rider walks" {
  areas = city_areas()
  var ledger = Ledger()
  ledger.enter_request(journey_from(144, 1), true, areas)
  ledger.enter_request(journey_from(224, 2), true, areas)
  ledger.enter_request(journey_from(224, 3), false, areas)
  expect Area.all.map(area => ledger.asked.of(area)) == [1, 0, 0, 0, 0, 0, 2]
  expect Area.all.map(area => ledger.refused.of(area)) == [0, 0, 0, 0, 0, 0, 1]
  expect ledger.refused_doors == [224]
}

test "a rider is timed at their drop-off, and one who wasn't counted never is" {
  (counted, uncounted) = (journey_from(144, 1), journey_from(144, 2))
  var ledger = Ledger()
  ledger.enter_request(counted, true, city_areas())
  ledger.enter_stop(uncounted.trip.pickup(), 1130)
  ledger.enter_stop(counted.trip.pickup(), 1150)
  ledger.enter_stop(uncounted.trip.drop_off(), 1500)
  expect ledger.times == Times {} and not ledger.is_everyone_home()

  ledger.enter_stop(counted.trip.drop_off(), 1550)
  expect ledger.times == Times { riders: 1, walking: 180, waiting: 30, riding: 400 }
  expect ledger.times.door_to_door() == 610 and ledger.is_everyone_home()
}
