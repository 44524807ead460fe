// What became of an evening's counted requests: where they were made, which were refused, and how
// long the others took from door to door.
import ../city/areas { Area, Areas }
import ../rules/plan { Stop }
import ../rules/routes { Corner }
import ./scenario { Journey }

// A number of requests for each area.
pub type Counts { by_area: [Int; 7] = [0; 7] }

pub fn Counts.new() -> Counts { Counts {} }

pub fn Counts.of(self, area: Area) -> Int { @by_area[Int(area)] }

// This is the total for claims to use, since it can't overflow.
pub spec fn Counts.in_all(self) -> Int { Area.all.sum(area => @of(area)) }

pub fn Counts.total(self) -> Int {
  claim result == @in_all()

  @by_area.sum()
}

pub fn Counts.add(edit self, area: Area) {
  claim every other: Area {
    @of(other) == old @of(other) + if other == area { 1 } else { 0 }
  }

  claim @in_all() == old @in_all() + 1

  @by_area[Int(area)] += 1
}

pub fn Counts.sum(each_one: [Counts]) -> Counts {
  claim every area: Area { result.of(area) == each_one.sum(counts => counts.of(area)) }
  claim result.in_all() == each_one.sum(counts => counts.in_all())

  var sum = Counts()
  for area in Area.all {
    sum.by_area[Int(area)] = each_one.sum(counts => counts.of(area))
  }

  proof adds_up_either_way(each_one)
  sum
}

proof fn adds_up_either_way(each_one: [Counts]) {
  claim each_one.sum(counts => counts.in_all())
    == Area.all.sum(area => each_one.sum(counts => counts.of(area)))

  if each_one.size > 0 { adds_up_either_way(each_one[..each_one.size - 1]) }
}

// The seconds that some riders spent on each part of their trips, all added up.
pub data Times { riders: Int = 0, walking: Int = 0, waiting: Int = 0, riding: Int = 0 }

pub fn Times.door_to_door(self) -> Int { @walking + @waiting + @riding }

// A rider who was accepted, and hasn't yet been dropped off.
data Fare { journey: Journey, boarded_at: Int? = none }

// `refused_doors` has a door for each refusal, and `times` are of those who've been dropped off.
pub type Ledger {
  pub readonly asked: Counts = Counts(),
  pub readonly refused: Counts = Counts(),
  pub readonly refused_doors: List<Corner> = [],
  pub readonly times: Times = Times {},
  under_way: Map<Int, Fare> = Map(),
}
  // Each request was refused, or else its rider is under way or has been timed, and only once.
  claim @asked.in_all() == @refused.in_all() + @under_way.size + @times.riders
  claim @refused_doors.size == @refused.in_all()
  claim every area: Area { 0 <= @refused.of(area) <= @asked.of(area) }

pub fn Ledger.new() -> Ledger { Ledger {} }

pub spec fn Ledger.is_under_way(self, rider: Int) -> Bool { @under_way.has(rider) }

pub fn Ledger.is_everyone_home(self) -> Bool {
  claim result == not any rider: Int { @is_under_way(rider) }

  @under_way.size == 0
}

pub fn Ledger.enter_request(edit self, journey: Journey, is_accepted: Bool, areas: Areas) {
  require not @under_way.has(journey.trip.rider)

  // A request is in just one area, which is that of its door.
  claim every area: Area {
    here = if area == areas.at(journey.request.from) { 1 } else { 0 }
    @asked.of(area) == old @asked.of(area) + here
      and @refused.of(area) == old @refused.of(area) + if is_accepted { 0 } else { here }
  }

  claim @refused_doors == old @refused_doors + if is_accepted { [] } else { [journey.request.from] }
  claim @under_way.has(journey.trip.rider) == is_accepted and @times == old @times
  claim every rider, fare in old @under_way { @under_way.get(rider) == fare }

  door = journey.request.from
  @asked.add(areas.at(door))
  if is_accepted {
    @under_way[journey.trip.rider] = Fare { journey }
  } else {
    @refused.add(areas.at(door))
    @refused_doors.push(door)
  }
}

// A stop for a rider whose request wasn't counted changes nothing.
pub fn Ledger.enter_stop(edit self, stop: Stop, now: Int) {
  claim identical(self, Ledger { ..old self, times: @times, under_way: @under_way })
  claim every rider: Int {
    rider == stop.rider or @under_way.get(rider) == (old @under_way).get(rider)
  }

  // A rider is timed at their drop-off, and the parts take them all the way from door to door.
  claim if stop.errand == :drop_off and (old @under_way).get(stop.rider) is some(fare) {
    (first, last) = (fare.journey.first_walk.seconds, fare.journey.last_walk.seconds)
    set_off = fare.journey.trip.ready_at - first
    not @under_way.has(stop.rider)
      and @times.riders == old @times.riders + 1
      and @times.door_to_door() == old @times.door_to_door() + (now + last - set_off)
  } else {
    @times == old @times
  }

  fare = @under_way.swap_remove(stop.rider) else return
  if stop.errand == :pick_up {
    @under_way[stop.rider] = Fare { ..fare, boarded_at: now }
    return
  }

  boarded_at = fare.boarded_at else panic("a rider is picked up before being dropped off")
  @times.riders += 1
  @times.walking += Int(fare.journey.first_walk.seconds) + fare.journey.last_walk.seconds
  @times.waiting += boarded_at - fare.journey.trip.ready_at
  @times.riding += now - boarded_at
}
