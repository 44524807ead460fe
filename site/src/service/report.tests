// The shares are given as (accepted, asked), in the areas' order.
fn report_of(shares: [(Int, Int)]) -> Report {
  var asked = Counts(), refused = Counts(), refused_doors = List<Corner>()
  for number, (accepted, requests) in shares {
    for _ in 0..requests { asked.add(Area.all[number]) }
    for _ in accepted..requests {
      refused.add(Area.all[number])
      refused_doors.push(number)
    }
  }

  times = Times { riders: shares.sum(share => share.0) }
  Report { fleet_size: 1, asked, refused, refused_doors, times }
}

test "a share is rounded down" {
  expect Share { accepted: 791, asked: 879 }.percent() == 89
  expect Share { accepted: 9, asked: 10 }.percent() == 90
  expect Share { accepted: 0, asked: 0 }.percent() == 100
}

test "the worst-served area has the lowest exact share, and a tie goes to the first" {
  expect report_of([(909, 1000), (901, 1000), (905, 1000)]).worst_served() == :station
  expect report_of([(10, 10), (9, 10), (18, 20)]).worst_served() == :station
  expect report_of([(5, 5), (7, 7)]).worst_served() == :downtown
  expect report_of([(0, 0), (7, 7), (6, 7)]).worst_served() == :university
}

test "a mean time is rounded to the nearest tenth of a minute" {
  two_riders = report_of([(2, 3)])
  expect [0, 5, 6, 17, 18, 1200].map(seconds => two_riders.mean_tenths(seconds) else -1)
    == [0, 0, 1, 1, 2, 100]
  expect report_of([(0, 3)]).mean_tenths(0) is none
}
