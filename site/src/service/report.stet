// The riders' report: how one fleet served them, over all the evenings together.
import ../city/areas { Area }
import ../rules/routes { Corner }
import ./ledger { Counts, Ledger, Times }
import ./service { FleetSize }

pub data Share { accepted: Int, asked: Int }

// Where nobody asked, nobody was left out.
fn Share.fraction(self) -> (Int, Int) {
  if @asked == 0 { (1, 1) } else { (@accepted, @asked) }
}

// This rounds down, so that a share that misses a floor never looks as if it meets it.
pub fn Share.percent(self) -> Int {
  (part, whole) = @fraction()
  part * 100 / whole
}

fn Share.is_below(self, other: Share) -> Bool {
  (ours, theirs) = (@fraction(), other.fraction())
  ours.0 * theirs.1 < theirs.0 * ours.1
}

// `refused_doors` has a door for each refusal.
pub type Report {
  pub readonly fleet_size: FleetSize,
  pub readonly asked: Counts,
  pub readonly refused: Counts,
  pub readonly refused_doors: List<Corner>,
  pub readonly times: Times,
}

pub fn Report.new(fleet_size: FleetSize, ledgers: [Ledger]) -> Report {
  Report {
    fleet_size,
    asked: Counts.sum(ledgers.map(ledger => ledger.asked)),
    refused: Counts.sum(ledgers.map(ledger => ledger.refused)),
    refused_doors: ledgers.flat_map(ledger => ledger.refused_doors),
    times: Times {
      riders: ledgers.sum(ledger => ledger.times.riders),
      walking: ledgers.sum(ledger => ledger.times.walking),
      waiting: ledgers.sum(ledger => ledger.times.waiting),
      riding: ledgers.sum(ledger => ledger.times.riding),
    },
  }
}

pub fn Report.share(self, area: Area) -> Share {
  Share { accepted: @asked.of(area) - @refused.of(area), asked: @asked.of(area) }
}

pub fn Report.whole_city(self) -> Share {
  Share { accepted: @asked.total() - @refused.total(), asked: @asked.total() }
}

pub fn Report.worst_served(self) -> Area {
  var worst = Area.downtown
  for area in Area.all {
    if @share(area).is_below(@share(worst)) { worst = area }
  }

  worst
}

// How many requests were refused at each door that had any.
pub fn Report.refusals_by_door(self) -> Map<Corner, Int> {
  var counts = Map<Corner, Int>()
  for door in @refused_doors { counts.get_or_insert(door, 0) += 1 }
  counts
}

// One rider's part of so many seconds, to the nearest tenth of a minute, with a half rounded up.
// It's none if nobody rode.
pub fn Report.mean_tenths(self, seconds: Int) -> Int? {
  if @times.riders == 0 { none } else { (seconds + 3 * @times.riders) / (6 * @times.riders) }
}
