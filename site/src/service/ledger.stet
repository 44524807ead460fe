// What became of an evening's counted requests: where they were made, which were refused, and how
// long the others took from door to door.
import ../city/areas { Area, Areas }
import ../rules/plan { Stop }
import ../rules/routes { Corner }
import ./scenario { Journey }

// A number of requests for each area.
pub type Counts { by_area: [Int; 7] = [0; 7] }

pub fn Counts.new() -> Counts { Counts {} }

pub fn Counts.of(self, area: Area) -> Int { @by_area[Int(area)] }

pub fn Counts.total(self) -> Int { @by_area.sum() }

pub fn Counts.add(edit self, area: Area) { @by_area[Int(area)] += 1 }

pub fn Counts.sum(each_one: [Counts]) -> Counts {
  var sum = Counts()
  for area in Area.all {
    sum.by_area[Int(area)] = each_one.sum(counts => counts.of(area))
  }

  sum
}

// The seconds that some riders spent on each part of their trips, all added up.
pub data Times { riders: Int = 0, walking: Int = 0, waiting: Int = 0, riding: Int = 0 }

pub fn Times.door_to_door(self) -> Int { @walking + @waiting + @riding }

// A rider who was accepted, and hasn't yet been dropped off.
data Fare { journey: Journey, boarded_at: Int? = none }

// `refused_doors` has a door for each refusal, and `times` are of those who've been dropped off.
pub type Ledger {
  pub readonly asked: Counts = Counts(),
  pub readonly refused: Counts = Counts(),
  pub readonly refused_doors: List<Corner> = [],
  pub readonly times: Times = Times {},
  under_way: Map<Int, Fare> = Map(),
}

pub fn Ledger.new() -> Ledger { Ledger {} }

pub fn Ledger.is_everyone_home(self) -> Bool { @under_way.size == 0 }

pub fn Ledger.enter_request(edit self, journey: Journey, is_accepted: Bool, areas: Areas) {
  require not @under_way.has(journey.trip.rider)

  door = journey.request.from
  @asked.add(areas.at(door))
  if is_accepted {
    @under_way[journey.trip.rider] = Fare { journey }
  } else {
    @refused.add(areas.at(door))
    @refused_doors.push(door)
  }
}

// A stop for a rider whose request wasn't counted changes nothing.
pub fn Ledger.enter_stop(edit self, stop: Stop, now: Int) {
  fare = @under_way.swap_remove(stop.rider) else return
  if stop.errand == :pick_up {
    @under_way[stop.rider] = Fare { ..fare, boarded_at: now }
    return
  }

  boarded_at = fare.boarded_at else panic("a rider is picked up before being dropped off")
  @times.riders += 1
  @times.walking += Int(fare.journey.first_walk.seconds) + fare.journey.last_walk.seconds
  @times.waiting += boarded_at - fare.journey.trip.ready_at
  @times.riding += now - boarded_at
}
