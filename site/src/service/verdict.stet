// What a study's answer means, and the proof that its steps arrive at it. None of this is ever run.
part of study

// This has README.md's numbers, so that it would catch a slip in a constant.
spec fn is_enough(size: FleetSize, setting: Setting) -> Bool {
  evenings = [7, 8, 9, 10, 11]
  asked = evenings.sum(seed => count_requests(setting, seed).total())
  refused = evenings.sum(seed => replayed(size, setting, seed, 8100)?.ledger.refused.total() else 0)
  (asked - refused) * 100 >= asked * 90
    and (every area: Area {
      asked_there = evenings.sum(seed => count_requests(setting, seed).of(area))
      refused_there =
        evenings.sum(seed => replayed(size, setting, seed, 8100)?.ledger.refused.of(area) else 0)
      (asked_there - refused_there) * 100 >= asked_there * setting.floor
    })
    and every seed in evenings { replayed(size, setting, seed, 8100) is not none }
}

// To a proof, a call that would panic gives none. That's why these three are optional.
spec fn replayed(size: FleetSize, setting: Setting, seed: Int, seconds: Int) -> Replay? {
  if seconds <= 0 { return begun(size, setting, seed) }
  one_second_later(try replayed(size, setting, seed, seconds - 1), setting.areas)
}

fn begun(size: FleetSize, setting: Setting, seed: Int) -> Replay? { Replay(size, setting, seed) }

fn one_second_later(replay: Replay, areas: Areas) -> Replay? { replay.ticked(areas) }

// ## The proof

// How far the counting of the requests has got, and then the trial that's under way.
spec fn Study.progress(self) -> (Int, Int, Int) {
  (@requests.size, @ledgers.size, @replay?.service.clock else 0)
}

// These are the ledgers of the fleet's first few evenings, and the start of its next.
spec fn is_trial_of(size: FleetSize, setting: Setting, ledgers: [Ledger], replay: Replay?) -> Bool {
  ledgers.size < seeds.size
    and (every evening, ledger in ledgers {
      replayed(size, setting, seeds[evening], 8100)?.ledger.refused == ledger.refused
    })
    and if replay is some(so_far) {
      identical(replay, replayed(size, setting, seeds[ledgers.size], so_far.service.clock))
    }
}
