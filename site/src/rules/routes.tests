const town_size = 5

type TownCorner = Int where 0 <= it < town_size
type ShortTime = Int where 1 <= it <= 60

fn link(a: Corner, b: Corner, seconds: Seconds) -> Link { Link { a, b, seconds } }

// The Floyd-Warshall method, which shares nothing with the search that it checks.
fn slow_times(links: [Link]) -> List<List<Int>> {
  var times =
    List.filled_by(town_size, a => List.filled_by(town_size, b => if a == b { 0 } else { a_day }))
  for street in links {
    times[street.a][street.b] = min(times[street.a][street.b], street.seconds)
    times[street.b][street.a] = min(times[street.b][street.a], street.seconds)
  }

  for via in 0..town_size {
    for a in 0..town_size {
      for b in 0..town_size {
        times[a][b] = min(times[a][b], times[a][via] + times[via][b])
      }
    }
  }

  times
}

test "a long way round is taken if it's quicker" {
  routes = Routes.find(3, [link(0, 2, 50), link(0, 1, 10), link(1, 2, 15)]) else panic("cut off")
  expect routes.seconds(2, 0) == 25
  expect routes.path(0, 2) == [0, 1, 2]
  expect routes.path(1, 1) == [1]
}

test "a map in two pieces has no routes" {
  expect Routes.find(4, [link(0, 1, 10), link(2, 3, 10)]) is none
}

test "routes are the quickest, and follow real streets at their real speed" (
  extra: List<(TownCorner, TownCorner, ShortTime)>,
) {
  var links = List.filled_by(town_size - 1, a => link(a, a + 1, 40))
  for (a, b, seconds) in extra { links.push(link(a, b, seconds)) }
  routes = Routes.find(town_size, links) else panic("cut off")
  expected = slow_times(links)
  for from in 0..town_size {
    for to in 0..town_size {
      expect routes.seconds(from, to) == expected[from][to]
      if from == to { continue }
      leg = routes.first_leg(from, to)
      expect links.has(link(from, leg.to, leg.seconds))
        or links.has(link(leg.to, from, leg.seconds))
    }
  }
}

test "a map is refused just when some corner can't be reached" (
  streets: List<(TownCorner, TownCorner, ShortTime)>,
) {
  links = streets.map(((a, b, seconds)) => link(a, b, seconds))
  expect (Routes.find(town_size, links) is none) == slow_times(links)[0].has(a_day)
}

test "routes toward a few goals take the same ways as those between every two corners" (
  extra: List<(TownCorner, TownCorner, ShortTime)>,
  goals: List<TownCorner>,
) {
  var links = List.filled_by(town_size - 1, a => link(a, a + 1, 40))
  for (a, b, seconds) in extra { links.push(link(a, b, seconds)) }
  corners: List<Corner> = goals.map(goal => goal)
  few = Routes.toward(corners, town_size, links) else panic("cut off")
  all = Routes.find(town_size, links) else panic("cut off")
  for from in 0..town_size {
    for to in goals {
      expect few.seconds(from, to) == all.seconds(from, to)
      expect few.path(from, to) == all.path(from, to)
    }
  }
}
