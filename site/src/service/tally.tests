import ../rules/fixtures { trip }
import ./demand { Request }
import ./meeting { Walk }
import ./scenario { Journey }

fn offered(winner: Size?) -> Event {
  journey = Journey {
    request: Request { from: 0, to: 5 },
    asked_at: 0,
    first_walk: Walk { curb: 1, seconds: 120 },
    last_walk: Walk { curb: 4, seconds: 60 },
    trip: trip(1, 1, 4),
  }

  :offered(journey, [0], winner)
}

test "the figures match those worked out by hand" {
  var logbook = Logbook()
  logbook.count(10, [offered(0), offered(0), offered(none), :drove(0, 1, 2, 10, 0)])
  logbook.count(70, [offered(0), :drove(0, 2, 3, 30, 2)])
  total = logbook.total()
  expect total.percent_accepted() == 75.0
  expect total.minutes_walked() == 3.0
  expect total.percent_empty() == 25.0
  expect total.riders_per_van() == 1.5
}

test "what happened over half an hour ago is forgotten" {
  var logbook = Logbook()
  logbook.count(0, [offered(0)])
  logbook.count(1799, [])
  expect logbook.total().asked == 1
  logbook.count(1800, [])
  expect logbook.total().percent_accepted() is none
}
