// What a study's answer means, and the proof that its steps arrive at it. None of this is ever run.
part of study

// This has README.md's numbers, so that it would catch a slip in a constant.
spec fn is_enough(size: FleetSize, setting: Setting) -> Bool {
  asked = Area.all.sum(area => asked_in(area, setting))
  refused = Area.all.sum(area => refused_in(area, size, setting))
  (asked - refused) * 100 >= asked * 90
    and (every area: Area {
      accepted = asked_in(area, setting) - refused_in(area, size, setting)
      accepted * 100 >= asked_in(area, setting) * setting.question.floor
    })
    and every seed in [7, 8, 9, 10, 11] { counted(size, setting, seed) is not none }
}

spec fn asked_in(area: Area, setting: Setting) -> Int {
  opaque

  [7, 8, 9, 10, 11].sum(seed => count_requests(setting, seed).of(area))
}

spec fn refused_in(area: Area, size: FleetSize, setting: Setting) -> Int {
  opaque

  [7, 8, 9, 10, 11].sum(seed => counted(size, setting, seed)?.of(area) else 0)
}

// These are the fleet's first few evenings, each played to its end, and the start of its next.
spec fn is_trial_of(
  size: FleetSize,
  setting: Setting,
  finished: [Replay],
  replay: Replay?,
) -> Bool {
  finished.size <= seeds.size
    and (every evening, played in finished {
      is_replay_of(size, setting, seeds[evening], played)
        and played.is_over()
        and played.ledger.asked == count_requests(setting, seeds[evening])
    })
    and if replay is some(so_far) {
      finished.size < seeds.size and is_replay_of(size, setting, seeds[finished.size], so_far)
    }
}

// ## The proof

// This is the evening that the fleet on trial has got to.
spec fn Study.is_playing(self, replay: Replay) -> Bool {
  @requests.size == seeds.size
    and not @bracket.is_settled()
    and is_trial_of(@size_on_trial(), @setting, @finished, replay)
    and if replay.is_over() { replay.ledger.asked == @requests[@finished.size] }
}

spec fn Study.stands(self, standing: Standing, replay: Replay) -> Bool {
  match standing {
    :undecided => not replay.is_over() or @finished.size + 1 < seeds.size
    :lost => not is_enough(@size_on_trial(), @setting)
    :won => is_enough(@size_on_trial(), @setting)
  }
}

spec fn are_counts_of(setting: Setting, requests: [Counts]) -> Bool {
  requests.size == seeds.size
    and every evening, counts in requests { counts == count_requests(setting, seeds[evening]) }
}

proof fn has_passed(size: FleetSize, setting: Setting, finished: [Replay], requests: [Counts]) {
  require are_counts_of(setting, requests)
  require finished.size == seeds.size and is_trial_of(size, setting, finished, none)
  require not is_beyond_saving(
    finished.map(it => it.ledger.refused),
    requests,
    setting.question.floor,
  )
  claim is_enough(size, setting)

  are_all_counted(size, setting, finished)
  refusals = finished.map(it => it.ledger.refused)
  prove every area: Area { asked_in(area, setting) == sum_in(area, requests) } by {
    are_all_asked(area, setting, requests)
  }

  prove every area: Area { refused_in(area, size, setting) == sum_in(area, refusals) } by {
    are_all_refused(area, size, setting, refusals)
  }
}

// However well the rest of its evenings go, a fleet that has refused this many will fail.
proof fn cannot_recover(
  size: FleetSize,
  setting: Setting,
  finished: [Replay],
  replay: Replay,
  requests: [Counts],
) {
  require are_counts_of(setting, requests) and is_trial_of(size, setting, finished, replay)
  require is_beyond_saving(
    finished.map(it => it.ledger.refused) + [replay.ledger.refused],
    requests,
    setting.question.floor,
  )
  claim not is_enough(size, setting)

  if any seed in seeds { counted(size, setting, seed) is none } { return }
  are_all_counted(size, setting, finished)
  is_on_the_way(size, setting, seeds[finished.size], replay)
  refusals = finished.map(it => it.ledger.refused) + [replay.ledger.refused]
  prove every area: Area { asked_in(area, setting) == sum_in(area, requests) } by {
    are_all_asked(area, setting, requests)
  }

  prove every area: Area { refused_in(area, size, setting) >= sum_in(area, refusals) } by {
    are_some_refused(area, size, setting, refusals)
  }

  prove Area.all.sum(area => refused_in(area, size, setting))
    >= Area.all.sum(area => sum_in(area, refusals))
}

// A report has the very counts that its fleet was judged by.
proof fn has_same_counts(report: Report, setting: Setting, finished: [Replay]) {
  require finished.size == seeds.size and is_trial_of(report.fleet_size, setting, finished, none)
  require is_sum_of(report, finished.map(evening => evening.ledger))
  claim every area: Area {
    report.asked.of(area) == asked_in(area, setting)
      and report.refused.of(area) == refused_in(area, report.fleet_size, setting)
  }

  size = report.fleet_size
  are_all_counted(size, setting, finished)
  ledgers = finished.map(evening => evening.ledger)
  (requests, refusals) =
    (ledgers.map(ledger => ledger.asked), ledgers.map(ledger => ledger.refused))
  prove every area: Area { report.asked.of(area) == asked_in(area, setting) } by {
    are_all_asked(area, setting, requests)
  }

  prove every area: Area { report.refused.of(area) == refused_in(area, size, setting) } by {
    are_all_refused(area, size, setting, refusals)
  }
}

spec fn sum_in(area: Area, evenings: [Counts]) -> Int { evenings.sum(counts => counts.of(area)) }

spec fn is_beyond_saving(refusals: [Counts], requests: [Counts], floor: Int) -> Bool {
  Area.all.sum(area => sum_in(area, refusals)) * 10 > Area.all.sum(area => sum_in(area, requests))
    or any area: Area {
      sum_in(area, refusals) * 100 > sum_in(area, requests) * (100 - floor)
    }
}

// A finished evening's ledger has just the refusals that its fleet is judged by.
proof fn are_all_counted(size: FleetSize, setting: Setting, finished: [Replay]) {
  require is_trial_of(size, setting, finished, none)
  claim every evening, played in finished {
    counted(size, setting, seeds[evening]) == played.ledger.refused
  }

  prove every evening, played in finished {
    counted(size, setting, seeds[evening]) == played.ledger.refused
  } by {
    is_on_the_way(size, setting, seeds[evening], played)
  }
}

proof fn are_all_asked(area: Area, setting: Setting, requests: [Counts]) {
  require are_counts_of(setting, requests)
  claim asked_in(area, setting) == sum_in(area, requests)
}

proof fn are_all_refused(area: Area, size: FleetSize, setting: Setting, refusals: [Counts]) {
  require refusals.size == seeds.size
  require every evening, counts in refusals { counted(size, setting, seeds[evening]) == counts }
  claim refused_in(area, size, setting) == sum_in(area, refusals)
}

proof fn are_some_refused(area: Area, size: FleetSize, setting: Setting, refusals: [Counts]) {
  require refusals.size <= seeds.size
  require every evening, counts in refusals {
    counted(size, setting, seeds[evening]) is some(all) and counts.of(area) <= all.of(area)
  }

  claim refused_in(area, size, setting) >= sum_in(area, refusals)
}
