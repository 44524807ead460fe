// The quickest way between every two corners of a street map.

// The table has a row and a column for each possible corner, so that no lookup can miss.
pub const max_corners = 384

const a_day = 86_400

pub type Corner = Int where 0 <= it < max_corners
pub type Seconds = Int where 0 <= it <= a_day

// A street that can be traveled in either direction.
pub data Link { a: Corner, b: Corner, seconds: Seconds } where seconds > 0

// One street of a longer way.
pub data Leg { to: Corner, seconds: Seconds }

pub type Routes { times: List<Seconds>, next_corners: List<Corner> }
  where times.size == max_corners * max_corners and next_corners.size == times.size

// Returns none if the links leave any of the first `corner_count` corners cut off from another.
pub fn Routes.find(corner_count: Int, links: [Link]) -> Routes? {
  var exits = List.filled(corner_count, List<Leg>())
  for link in links {
    exits[link.a].push(Leg { to: link.b, seconds: link.seconds })
    exits[link.b].push(Leg { to: link.a, seconds: link.seconds })
  }

  var times: List<Seconds> = List.filled(max_corners * max_corners, a_day)
  var next_corners: List<Corner> = List.filled(max_corners * max_corners, 0)
  for goal in 0..corner_count {
    (start, end) = (cell(0, goal), cell(0, goal) + corner_count)
    spread_from(goal, exits, edit times[start..end], edit next_corners[start..end])
    if times[start..end].has(a_day) { return none }
  }

  Routes { times, next_corners }
}

fn cell(from: Corner, to: Corner) -> Int { to * max_corners + from }

// This is Dijkstra's search. It runs outward from the goal, so each corner learns which of its
// neighbors to head for.
fn spread_from(goal: Corner, exits: [List<Leg>], edit times: [Seconds], edit next: [Corner]) {
  var frontier = Heap<Leg>()
  (times[goal], next[goal]) = (0, goal)
  frontier.push(Leg { to: goal, seconds: 0 }, is_nearer)
  while frontier.pop(is_nearer) is some(reached) {
    if reached.seconds > times[reached.to] { continue }
    for exit in exits[reached.to] {
      seconds = Int(reached.seconds) + exit.seconds
      if seconds >= times[exit.to] { continue }
      (times[exit.to], next[exit.to]) = (seconds, reached.to)
      frontier.push(Leg { to: exit.to, seconds }, is_nearer)
    }
  }
}

fn is_nearer(a: Leg, b: Leg) -> Bool { a.seconds < b.seconds }

pub fn Routes.seconds(self, from: Corner, to: Corner) -> Seconds {
  if from == to { 0 } else { @times[cell(from, to)] }
}

pub fn Routes.first_leg(self, from: Corner, to: Corner) -> Leg {
  claim result.seconds + @seconds(result.to, to) == @seconds(from, to)

  next = @next_corners[cell(from, to)]
  Leg { to: next, seconds: @seconds(from, to) - @seconds(next, to) }
}

// Every corner on the way, including both ends.
pub fn Routes.path(self, from: Corner, to: Corner) -> List<Corner> {
  var corners: List<Corner> = [from], here = from
  while here != to {
    here = @first_leg(here, to).to
    corners.push(here)
  }

  corners
}
