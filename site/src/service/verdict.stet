// What a study's answer means, and the proof that its steps arrive at it. None of this is ever run.
part of study

// This has README.md's numbers, so that it would catch a slip in a constant.
spec fn is_enough(size: FleetSize, setting: Setting) -> Bool {
  evenings = [7, 8, 9, 10, 11]
  asked = evenings.sum(seed => count_requests(setting, seed))
  refused = evenings.sum(seed => Int(replayed(size, setting, seed, parts)?.refusals else 0))
  (asked - refused) * 100 >= asked * 90
    and every seed in evenings { replayed(size, setting, seed, parts) is not none }
}

// To a proof, a call that would panic gives none. That's why these three are optional.
spec fn replayed(size: FleetSize, setting: Setting, seed: Int, parts_done: Int) -> Replay? {
  if parts_done <= 0 { return begun(size, setting, seed) }
  one_part_later(try replayed(size, setting, seed, parts_done - 1))
}

fn begun(size: FleetSize, setting: Setting, seed: Int) -> Replay? { Replay(size, setting, seed) }

fn one_part_later(replay: Replay) -> Replay? { replay.continued() }

// ## The proof

// How many steps have gone into counting the requests, and into the trial that's under way.
spec fn Study.progress(self) -> Int {
  @requests.size + @refusals.size * parts + (@replay?.parts_done else 0)
}

// These are the fleet's refusals on its first few evenings, and the start of its next.
spec fn is_trial_of(size: FleetSize, setting: Setting, refusals: [Int], replay: Replay?) -> Bool {
  refusals.size < seeds.size
    and (every evening, count in refusals {
      replayed(size, setting, seeds[evening], parts)?.refusals == count
    })
    and if replay is some(so_far) {
      so_far.parts_done < parts
        and identical(replay, replayed(size, setting, seeds[refusals.size], so_far.parts_done))
    }
}

proof fn has_passed(size: FleetSize, setting: Setting, refusals: [Int]) {
  require refusals.size == seeds.size and every evening, count in refusals {
    replayed(size, setting, seeds[evening], parts)?.refusals == count
  }

  require refusals.sum() * 10 <= seeds.sum(seed => count_requests(setting, seed))
  claim is_enough(size, setting)

  prove refusals == [refusals[0], refusals[1], refusals[2], refusals[3], refusals[4]]
}

// However well the rest of its evenings go, a fleet that has refused this many will fail.
proof fn cannot_recover(size: FleetSize, setting: Setting, refusals: [Int], replay: Replay) {
  require is_trial_of(size, setting, refusals, none) and replay.parts_done <= parts
  require replayed(size, setting, seeds[refusals.size], replay.parts_done)?.refusals
    == replay.refusals
  require (refusals.sum() + replay.refusals) * 10 > seeds.sum(seed => count_requests(setting, seed))
  claim not is_enough(size, setting)

  refusals_only_grow(size, setting, seeds[refusals.size], replay.parts_done, parts)
}

proof fn refusals_only_grow(size: FleetSize, setting: Setting, seed: Int, sooner: Int, later: Int) {
  require 0 <= sooner <= later
  claim if replayed(size, setting, seed, later) is some(last) {
    replayed(size, setting, seed, sooner) is some(first) and first.refusals <= last.refusals
  }

  if sooner < later { refusals_only_grow(size, setting, seed, sooner, later - 1) }
}
