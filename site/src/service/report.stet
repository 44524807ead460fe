// The riders' report: how one fleet served them, over all the evenings together.
import ../city/areas { Area }
import ../rules/routes { Corner }
import ./ledger { Counts, Ledger, Times }
import ./service { FleetSize }

pub data Share { accepted: Int, asked: Int }

// Where nobody asked, nobody was left out.
fn Share.fraction(self) -> (Int, Int) {
  if @asked == 0 { (1, 1) } else { (@accepted, @asked) }
}

// This rounds down, so that a share that misses a floor never looks as if it meets it.
pub fn Share.percent(self) -> Int {
  claim if @asked > 0 and @accepted >= 0 {
    result * @asked <= @accepted * 100 < (result + 1) * @asked
  }

  (part, whole) = @fraction()
  part * 100 / whole
}

fn Share.is_below(self, other: Share) -> Bool {
  (ours, theirs) = (@fraction(), other.fraction())
  ours.0 * theirs.1 < theirs.0 * ours.1
}

// `refused_doors` has a door for each refusal.
pub type Report {
  pub readonly fleet_size: FleetSize,
  pub readonly asked: Counts,
  pub readonly refused: Counts,
  pub readonly refused_doors: List<Corner>,
  pub readonly times: Times,
}
  // Every accepted rider was timed once, and every refusal has one door.
  claim @times.riders == @asked.in_all() - @refused.in_all()
  claim @refused_doors.size == @refused.in_all()
  claim every area: Area { 0 <= @refused.of(area) <= @asked.of(area) }

pub spec fn is_sum_of(report: Report, ledgers: [Ledger]) -> Bool {
  (every area: Area {
    report.asked.of(area) == ledgers.sum(ledger => ledger.asked.of(area))
      and report.refused.of(area) == ledgers.sum(ledger => ledger.refused.of(area))
  })
    and report.refused_doors == ledgers.flat_map(ledger => ledger.refused_doors)
    and report.times.walking == ledgers.sum(ledger => ledger.times.walking)
    and report.times.waiting == ledgers.sum(ledger => ledger.times.waiting)
    and report.times.riding == ledgers.sum(ledger => ledger.times.riding)
}

pub fn Report.new(fleet_size: FleetSize, ledgers: [Ledger]) -> Report {
  proved require every ledger in ledgers { ledger.is_everyone_home() }
  claim result.fleet_size == fleet_size and is_sum_of(result, ledgers)

  proof all_are_accounted_for(ledgers)
  Report {
    fleet_size,
    asked: Counts.sum(ledgers.map(ledger => ledger.asked)),
    refused: Counts.sum(ledgers.map(ledger => ledger.refused)),
    refused_doors: ledgers.flat_map(ledger => ledger.refused_doors),
    times: Times {
      riders: ledgers.sum(ledger => ledger.times.riders),
      walking: ledgers.sum(ledger => ledger.times.walking),
      waiting: ledgers.sum(ledger => ledger.times.waiting),
      riding: ledgers.sum(ledger => ledger.times.riding),
    },
  }
}

proof fn all_are_accounted_for(ledgers: [Ledger]) {
  require every ledger in ledgers { ledger.is_everyone_home() }
  claim ledgers.sum(ledger => ledger.times.riders)
    == ledgers.sum(ledger => ledger.asked.in_all()) - ledgers.sum(ledger => ledger.refused.in_all())
  claim ledgers.flat_map(ledger => ledger.refused_doors).size
    == ledgers.sum(ledger => ledger.refused.in_all())

  if ledgers.size > 0 { all_are_accounted_for(ledgers[..ledgers.size - 1]) }
}

pub fn Report.share(self, area: Area) -> Share {
  Share { accepted: @asked.of(area) - @refused.of(area), asked: @asked.of(area) }
}

pub fn Report.whole_city(self) -> Share {
  claim result.asked == Area.all.sum(area => @share(area).asked)
  claim result.accepted == Area.all.sum(area => @share(area).accepted) == @times.riders

  Share { accepted: @asked.total() - @refused.total(), asked: @asked.total() }
}

pub fn Report.worst_served(self) -> Area {
  // No area is served worse, and none that comes before it is served as badly.
  claim every area: Area {
    (theirs, worst) = (@share(area).fraction(), @share(result).fraction())
    margin = theirs.0 * worst.1 - worst.0 * theirs.1
    if Int(area) < Int(result) { margin > 0 } else { margin >= 0 }
  }

  var worst = Area.downtown
  for area in Area.all {
    if @share(area).is_below(@share(worst)) { worst = area }
  }

  worst
}

// How many requests were refused at each door that had any.
pub fn Report.refusals_by_door(self) -> Map<Corner, Int> {
  claim every door: Corner {
    (result.get(door) else 0) == @refused_doors.count(it => it == door)
  }

  claim every _, count in result { count > 0 }

  var counts = Map<Corner, Int>()
  for door in @refused_doors { counts.get_or_insert(door, 0) += 1 }
  counts
}

// One rider's part of so many seconds, to the nearest tenth of a minute, with a half rounded up.
// It's none if nobody rode.
pub fn Report.mean_tenths(self, seconds: Int) -> Int? {
  claim (result is none) == (@times.riders == 0)
  claim if result is some(tenths) and seconds >= 0 {
    -3 * @times.riders <= seconds - tenths * 6 * @times.riders < 3 * @times.riders
  }

  if @times.riders == 0 { none } else { (seconds + 3 * @times.riders) / (6 * @times.riders) }
}
