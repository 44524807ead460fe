// The search that fills in one row of a table of routes, and the proof that it's right.
part of routes

// The streets that leave each corner.
fn exits_of(corner_count: Size, links: [Link]) -> List<List<Leg>> {
  claim result.size == corner_count
  claim are_real(result, links) and every link in links { has_exits(result, link) }

  var exits = List.filled(corner_count, List<Leg>())
  for link in links {
    exits[link.a].push(Leg { to: link.b, seconds: link.seconds })
    exits[link.b].push(Leg { to: link.a, seconds: link.seconds })
  }

  exits
}

// This is Dijkstra's search. It runs outward from the goal, so each corner learns which of its
// neighbors to head for.
fn spread_from(goal: Corner, exits: [List<Leg>], edit times: [Seconds], edit next: [Corner]) {
  proved require goal < times.size <= max_corners and exits.size == times.size == next.size
  proved require every time in times { time == a_day }
  claim is_settled(goal, exits, times, next)
  claim terminates

  var frontier = Heap<Leg>()
  (times[goal], next[goal]) = (0, goal)
  frontier.push(Leg { to: goal, seconds: 0 }, is_nearer)
  while frontier.pop(is_nearer) is some(reached) {
    decreases work_left(times, frontier.items())
    invariant every leg in frontier.items() {
      leg.to < times.size and times[leg.to] <= leg.seconds < a_day
    }

    // Each corner has passed its time on to its neighbors, or is in line to.
    invariant every at in 0..times.size { is_in_hand(at, exits, times, frontier.items()) }

    if reached.seconds > times[reached.to] { continue }
    spec before = work_left(times, frontier.items())
    for tried, exit in exits[reached.to] {
      // Only a corner whose time has got shorter joins the line.
      invariant work_left(times, frontier.items()) <= before
      invariant times[goal] == 0 and times[reached.to] == reached.seconds
      invariant is_passed_on(reached.seconds, exits[reached.to][..tried], times)
      invariant every at in 0..times.size {
        at == reached.to or is_in_hand(at, exits, times, frontier.items())
      }

      seconds = Int(reached.seconds) + exit.seconds
      if seconds >= times[exit.to] { continue }
      (times[exit.to], next[exit.to]) = (seconds, reached.to)
      frontier.push(Leg { to: exit.to, seconds }, is_nearer)
    }
  }
}

fn is_nearer(a: Leg, b: Leg) -> Bool { a.seconds < b.seconds }

// ## The proof

spec fn work_left(times: [Seconds], frontier: [Leg]) -> Int {
  times.sum(time => Int(time)) + frontier.size
}

spec fn are_real(exits: [List<Leg>], links: [Link]) -> Bool {
  every from, legs in exits {
    every leg in legs {
      leg.to < exits.size and is_street(links, from, leg.to, leg.seconds)
    }
  }
}

spec fn has_exits(exits: [List<Leg>], link: Link) -> Bool {
  link.a < exits.size
    and link.b < exits.size
    and exits[link.a].has(Leg { to: link.b, seconds: link.seconds })
    and exits[link.b].has(Leg { to: link.a, seconds: link.seconds })
}

// None of these neighbors would do better by way of a corner that has this time.
spec fn is_passed_on(time: Int, exits: [Leg], times: [Seconds]) -> Bool {
  every exit in exits {
    exit.to >= times.size or times[exit.to] <= time + exit.seconds
  }
}

spec fn is_in_hand(at: Corner, exits: [List<Leg>], times: [Seconds], frontier: [Leg]) -> Bool {
  require at < times.size == exits.size

  is_passed_on(times[at], exits[at], times) or frontier.has(Leg { to: at, seconds: times[at] })
}

// If the corner has been reached, its time allows for a street to the next corner, and the way on.
spec fn has_lead(at: Int, exits: [List<Leg>], times: [Seconds], next: [Corner]) -> Bool {
  require 0 <= at < times.size and exits.size == times.size == next.size

  if times[at] == a_day { return true }
  next[at] < times.size and any exit in exits[next[at]] {
    exit.to == at and times[next[at]] + exit.seconds <= times[at]
  }
}

spec fn is_settled(goal: Int, exits: [List<Leg>], times: [Seconds], next: [Corner]) -> Bool {
  require 0 <= goal < times.size and exits.size == times.size == next.size

  times[goal] == 0 and every at in 0..times.size {
    is_passed_on(times[at], exits[at], times) and (at == goal or has_lead(at, exits, times, next))
  }
}

// A lead allows at least a street's time, and a time that's passed on allows at most that.
proof fn settled_row_leads(
  goal: Int,
  links: [Link],
  exits: [List<Leg>],
  times: [Seconds],
  next: [Corner],
) {
  require 0 <= goal < times.size and exits.size == times.size == next.size
  require are_real(exits, links) and every link in links { has_exits(exits, link) }
  require is_settled(goal, exits, times, next) and not times.has(a_day)
  claim leads_to(goal, links, times, next)
}
