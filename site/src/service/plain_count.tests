// The five evenings, counted in the plainest way, for a study's answers to be compared with. This
// uses no Study or Ledger, and has its own numbers, so that one slip can't change both.
import ../city/city { City }
import ../rules/plan { Errand }
import ../rules/routes { Corner, Routes }
import ./scenario { Journey, Scenario }
import ./service { FleetSize, Service }

// A counted request, and its rider's times if they were accepted. `seed` is its evening's.
pub data Outcome {
  seed: Int,
  door: Corner,
  is_accepted: Bool,
  walking: Int = 0,
  waiting: Int = 0,
  riding: Int = 0,
  is_followed_home: Bool = false,
}

// Each evening runs on for a whole hour after its counted requests.
pub fn outcomes_of(city: City, scenario: Scenario, size: FleetSize, seats: Size) -> List<Outcome> {
  [7, 8, 9, 10, 11].flat_map(seed => {
    var service = Service(city, scenario, size, seats: seats, seed: seed)
    var offers = List<(Journey, Bool)>(), stops = Map<(Int, Errand), Int>()
    for second in 1..=8100 + 3600 {
      for event in service.tick() {
        if event is :served(_, stop) { stops[(stop.rider, stop.errand)] = second }
        if event is :offered(journey, _, winner) and 900 < second <= 8100 {
          offers.push((journey, winner is not none))
        }
      }
    }

    offers.map(((journey, is_accepted)) => {
      (door, rider) = (journey.request.from, journey.trip.rider)
      if not is_accepted { return Outcome { seed, door, is_accepted } }
      (some(boarded), some(left)) = (stops.get((rider, :pick_up)), stops.get((rider, :drop_off)))
        else panic("rider {rider} is still under way")
      (first, last) = (Int(journey.first_walk.seconds), Int(journey.last_walk.seconds))
      (waiting, riding) = (boarded - (journey.asked_at + first), left - boarded)
      Outcome {
        seed,
        door,
        is_accepted,
        walking: first + last,
        waiting,
        riding,
        is_followed_home: left > 8100,
      }
    })
  })
}

pub fn accepted(outcomes: [Outcome]) -> Int { outcomes.count(outcome => outcome.is_accepted) }

// The requests accepted and the requests made, in each area.
pub fn shares_of(outcomes: [Outcome], walks: Routes) -> List<(Int, Int)> {
  var shares = List.filled(7, (0, 0))
  for outcome in outcomes {
    middles = [164, 199, 60, 48, 291, 257]
    edit share = shares[middles.find_where(it => walks.seconds(outcome.door, it) <= 300) else 6]
    if outcome.is_accepted { share.0 += 1 }
    share.1 += 1
  }

  shares
}

pub fn passes(outcomes: [Outcome], walks: Routes, floor: Int) -> Bool {
  accepted(outcomes) * 10 >= outcomes.size * 9
    and shares_of(outcomes, walks).all(((served, asked)) => served * 100 >= asked * floor)
}
