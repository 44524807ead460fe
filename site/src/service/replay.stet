// One made-up evening, played by one fleet, with a ledger of what became of its counted requests.
import ../city/areas { Area, Areas }
import ../city/city { City }
import ../rules/plan { Stop }
import ./demand { Demand }
import ./ledger { Counts, Ledger }
import ./question { Question }
import ./service { Event, FleetSize, Service }

part ending
part history

// The vans start out empty, which flatters them, so the first requests aren't counted.
const warm_up_seconds = 15 * 60
const last_counted_second = warm_up_seconds + 2 * 3600

// An evening is replayed in parts, so that a page that has no worker can draw in between. Each van
// adds to a second's work, so a large fleet's parts are shorter.
const part_seconds = 1500
const part_van_seconds = 60_000

// What all of a study's replays have in common.
pub data Setting { city: City, areas: Areas, question: Question }

// How many requests will come after the warm-up, which is the same for any fleet.
pub fn count_requests(setting: Setting, seed: Int) -> Counts {
  claim terminates

  var demand = Demand(setting.city, seed), counts = Counts()
  for second in 1..=last_counted_second {
    request = demand.next(setting.question.scenario.requests_per_hour) else continue
    if second > warm_up_seconds { counts.add(setting.areas.at(request.from)) }
  }

  counts
}

pub type Replay { pub readonly service: Service, pub readonly ledger: Ledger = Ledger() }
  // The evening never waits for a rider whom no van is going to drop off.
  claim every rider: Int {
    if @ledger.is_under_way(rider) { will_drop_off(@service, rider) }
  }

pub fn Replay.new(size: FleetSize, setting: Setting, seed: Int) -> Replay {
  claim (result.service.fleet_size, result.service.seats) == (size, setting.question.seats)

  asked = setting.question
  Replay { service: Service(setting.city, asked.scenario, size, seats: asked.seats, seed: seed) }
}

// An evening goes on, with requests that aren't counted, until its last counted rider is home.
pub fn Replay.is_over(self) -> Bool {
  claim result or @service.clock < latest_second

  proof nobody_is_out_late(self)
  @service.clock >= last_counted_second and @ledger.is_everyone_home()
}

// Plays the next part of the evening.
pub fn Replay.continued(take self, areas: Areas) -> Replay {
  claim result.service.clock > old @service.clock
  claim every size: FleetSize, setting: Setting, seed: Int {
    if identical(setting.areas, areas) and is_replay_of(size, setting, seed, old self) {
      is_replay_of(size, setting, seed, result)
    }
  }

  spec start = self
  var replay = self
  for done in 0..min(part_seconds, part_van_seconds / replay.service.fleet_size) {
    invariant replay.service.clock == start.service.clock + done

    replay = replay.ticked(areas)
    if replay.is_over() { break }
  }

  replay
}

fn Replay.ticked(take self, areas: Areas) -> Replay {
  claim result.service.clock == old @service.clock + 1
  claim terminates
  claim every area: Area {
    result.ledger.refused.of(area) >= old @ledger.refused.of(area)
  }

  // Only the two hours that follow the first quarter of an hour are counted.
  claim if not 900 < result.service.clock <= 8100 {
    (result.ledger.asked, result.ledger.refused) == old (@ledger.asked, @ledger.refused)
  }

  events = @service.tick()
  is_counted = warm_up_seconds < @service.clock <= last_counted_second
  for at, event in events {
    invariant every rider: Int {
      if @ledger.is_under_way(rider) {
        will_drop_off(@service, rider) or drops_off(events[at..], rider)
      }
    }

    match event {
      :offered(journey, _, winner) => if is_counted {
        @ledger.enter_request(journey, winner is not none, areas)
      }
      :served(_, stop) => @ledger.enter_stop(stop, @service.clock)
      :drove(_, _, _, _, _) => {}
    }
  }

  self
}
