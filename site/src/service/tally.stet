// How the service has been doing lately.
import ./service { Event }

const minutes_kept = 30

// The sums are of seconds. Walks are only those of riders who were accepted.
pub data Tally {
  asked: Int = 0,
  accepted: Int = 0,
  walking: Int = 0,
  driving: Int = 0,
  driving_empty: Int = 0,
  riding: Int = 0,
}

pub fn Tally.count(edit self, event: Event) {
  match event {
    :offered(journey, _, winner) => {
      @asked += 1
      if winner is none { return }
      @accepted += 1
      @walking += Int(journey.first_walk.seconds) + journey.last_walk.seconds
    }
    :drove(_, _, _, seconds, riders) => {
      @driving += seconds
      @riding += seconds * riders
      if riders == 0 { @driving_empty += seconds }
    }
    :served(_, _) => {}
  }
}

// Each of these is none while there's nothing to divide by.
pub fn Tally.percent_accepted(self) -> F64? { ratio(@accepted * 100, @asked) }
pub fn Tally.percent_empty(self) -> F64? { ratio(@driving_empty * 100, @driving) }
pub fn Tally.riders_per_van(self) -> F64? { ratio(@riding, @driving) }
pub fn Tally.minutes_walked(self) -> F64? { ratio(@walking, @accepted * 60) }

fn ratio(part: Int, whole: Int) -> F64? {
  if whole == 0 { none } else { F64(part) / F64(whole) }
}

// A tally for each of the last half hour's minutes.
pub type Logbook { minutes: List<Tally> = [], latest_minute: Int = -1 }

pub fn Logbook.new() -> Logbook { Logbook {} }

pub fn Logbook.count(edit self, now: Int, events: [Event]) {
  while @latest_minute < now / 60 {
    @latest_minute += 1
    @minutes.push(Tally {})
    if @minutes.size > minutes_kept { @minutes.remove(0) }
  }

  for event in events { @minutes[@minutes.size - 1].count(event) }
}

pub fn Logbook.total(self) -> Tally {
  Tally {
    asked: @minutes.sum(minute => minute.asked),
    accepted: @minutes.sum(minute => minute.accepted),
    walking: @minutes.sum(minute => minute.walking),
    driving: @minutes.sum(minute => minute.driving),
    driving_empty: @minutes.sum(minute => minute.driving_empty),
    riding: @minutes.sum(minute => minute.riding),
  }
}
