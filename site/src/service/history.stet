// How an evening goes, second by second, in the terms that a study's claims use. None of this is
// ever run.
part of replay

// An evening's refusals, when its counted hours end.
pub spec fn counted(size: FleetSize, setting: Setting, seed: Int) -> Counts? {
  replayed(size, setting, seed, 8100)?.ledger.refused
}

// To a proof, a call that would panic gives none. That's why these three are optional.
spec fn replayed(size: FleetSize, setting: Setting, seed: Int, seconds: Int) -> Replay? {
  claim if result is some(replay) { replay.service.clock == max(seconds, 0) }

  if seconds <= 0 { return begun(size, setting, seed) }
  one_second_later(try replayed(size, setting, seed, seconds - 1), setting.areas)
}

fn begun(size: FleetSize, setting: Setting, seed: Int) -> Replay? { Replay(size, setting, seed) }

fn one_second_later(replay: Replay, areas: Areas) -> Replay? { replay.ticked(areas) }

pub spec fn is_replay_of(size: FleetSize, setting: Setting, seed: Int, replay: Replay) -> Bool {
  replay.service.clock >= 0
    and identical(some(replay), replayed(size, setting, seed, replay.service.clock))
}

// A replay has no more refusals than its evening will count, and has them all once that's over.
pub proof fn is_on_the_way(size: FleetSize, setting: Setting, seed: Int, replay: Replay) {
  require is_replay_of(size, setting, seed, replay)
  claim if replay.service.clock >= 8100 { counted(size, setting, seed) == replay.ledger.refused }
  claim if counted(size, setting, seed) is some(all) {
    every area: Area { replay.ledger.refused.of(area) <= all.of(area) }
  }

  clock = replay.service.clock
  refusals_only_grow(size, setting, seed, min(clock, 8100), max(clock, 8100))
}

proof fn refusals_only_grow(size: FleetSize, setting: Setting, seed: Int, sooner: Int, later: Int) {
  require 0 <= sooner <= later
  claim if replayed(size, setting, seed, later) is some(last) {
    replayed(size, setting, seed, sooner) is some(first)
      and (every area: Area {
        first.ledger.refused.of(area) <= last.ledger.refused.of(area)
      })
      and (sooner < 8100 or first.ledger.refused == last.ledger.refused)
  }

  if sooner < later { refusals_only_grow(size, setting, seed, sooner, later - 1) }
}
