fn an_hour(seed: Int, requests_per_hour: Int) -> List<Request> {
  var demand = Demand(City(), seed), requests = List<Request>()
  for _ in 0..3600 {
    if demand.next(requests_per_hour) is some(request) { requests.push(request) }
  }

  requests
}

test "requests come at about the rate that's asked for" {
  expect 350 < an_hour(1, 400).size < 450
  expect an_hour(1, 0).is_empty()
}

test "a seed repeats its day" {
  expect an_hour(1, 400) == an_hour(1, 400)
  expect an_hour(1, 400) != an_hour(2, 400)
}

test "no trip is short enough to walk" {
  corners = City().corners
  expect an_hour(1, 400).all(asked => (corners[asked.from] - corners[asked.to]).length() >= 900)
}
