fn an_hour(seed: Int, requests_per_hour: Int) -> List<Request> {
  var demand = Demand(City(), seed), requests = List<Request>()
  for _ in 0..3600 {
    if demand.next(requests_per_hour) is some(request) { requests.push(request) }
  }

  requests
}

test "requests come at about the rate that's asked for" {
  expect 350 < an_hour(1, 400).size < 450
  expect an_hour(1, 0).is_empty()
}

test "a seed repeats its evening" {
  expect an_hour(1, 400) == an_hour(1, 400)
  expect an_hour(1, 400) != an_hour(2, 400)
}

test "no trip is short enough to walk" {
  corners = City().corners
  expect an_hour(1, 400).all(asked => (corners[asked.from] - corners[asked.to]).length() >= 900)
}

test "from any door, two draws in five are far enough, so the draws won't run out" {
  demand = Demand(City(), 1)
  for from in 0..demand.corners.size {
    var far_enough = 0.0
    for to, weight in demand.weights {
      if demand.meters(from, to) >= 900 { far_enough += weight }
    }

    expect far_enough > demand.weights.sum() * 0.4
  }
}

test "if every draw were too near, the trip would go to the farthest corner" {
  corners = City().corners
  from: Corner = each(0, 164, 338)
  var demand = Demand(City(), 1)
  demand.weights = List.filled_by(corners.size, corner => if corner == from { 1.0 } else { 0.0 })
  meters = (corners[demand.leaving(from).to] - corners[from]).length()
  expect meters >= 900 and corners.all(other => (other - corners[from]).length() <= meters)
}
