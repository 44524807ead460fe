// The quickest way between every two corners of a street map.
part search

// The table has a row and a column for each possible corner, so that no lookup can miss.
pub const max_corners = 384

const a_day = 86_400

pub type Corner = Int where 0 <= it < max_corners
pub type Seconds = Int where 0 <= it <= a_day

// A street that can be traveled in either direction.
pub data Link { a: Corner, b: Corner, seconds: Seconds } where seconds > 0

// One street of a longer way.
pub data Leg { to: Corner, seconds: Seconds }

// One of the links joins these two corners, and takes just this long.
pub spec fn is_street(links: [Link], from: Int, to: Int, seconds: Int) -> Bool {
  any link in links {
    link.seconds == seconds and ((link.a, link.b) == (from, to) or (link.b, link.a) == (from, to))
  }
}

// Only the first `corner_count` corners are on the map, and `links` are its streets.
pub type Routes {
  pub readonly corner_count: Size,
  pub readonly links: List<Link>,
  times: List<Seconds>,
  next_corners: List<Corner>,
} where times.size == max_corners * max_corners and next_corners.size == times.size
  claim @corner_count <= max_corners
  claim every goal in 0..@corner_count {
    leads_to(
      goal,
      @links,
      row(@times, goal, @corner_count),
      row(@next_corners, goal, @corner_count),
    )
  }

spec fn row<T>(cells: [T], goal: Int, size: Int) -> [T] {
  require 0 <= goal < size <= max_corners and cells.size == max_corners * max_corners

  cells[goal * max_corners..goal * max_corners + size]
}

// From each corner, the next is one real street away, and that much nearer to the goal. No street
// is a short cut.
spec fn leads_to(goal: Int, links: [Link], times: [Seconds], next: [Corner]) -> Bool {
  opaque

  0 <= goal < times.size == next.size
    and times[goal] == 0
    and (every from in 0..times.size {
      from == goal
        or (next[from] < times.size
          and is_street(links, from, next[from], times[from] - times[next[from]]))
    })
    and every link in links {
      link.a < times.size
        and link.b < times.size
        and times[link.a] <= times[link.b] + link.seconds
        and times[link.b] <= times[link.a] + link.seconds
    }
}

// Returns none if the links leave any of the first `corner_count` corners cut off from another.
pub fn Routes.find(corner_count: Size, links: [Link]) -> Routes? {
  require corner_count <= max_corners
  claim if result is some(found) { found.corner_count == corner_count and found.links == links }

  exits = exits_of(corner_count, links)
  var times: List<Seconds> = List.filled(max_corners * max_corners, a_day)
  var next_corners: List<Corner> = List.filled(max_corners * max_corners, 0)
  for goal in 0..corner_count {
    invariant every done in 0..goal {
      leads_to(done, links, row(times, done, corner_count), row(next_corners, done, corner_count))
    }

    (start, end) = (cell(0, goal), cell(0, goal) + corner_count)
    spread_from(goal, exits, edit times[start..end], edit next_corners[start..end])
    if times[start..end].has(a_day) { return none }
    proof settled_row_leads(goal, links, exits, times[start..end], next_corners[start..end])
  }

  Routes { corner_count, links, times, next_corners }
}

// Finds the routes that keep off the closed streets, which are known by their positions.
pub fn Routes.avoiding(closed: [Size], corner_count: Size, streets: [Link]) -> Routes? {
  claim if result is some(found) {
    found.corner_count == corner_count and are_the_open(found.links, streets, closed)
  }

  var links = List<Link>()
  for number, street in streets {
    invariant every link in links { is_open(link, streets, closed) }
    invariant every done in 0..number { closed.has(done) or links.has(streets[done]) }

    if not closed.has(number) { links.push(street) }
  }

  Routes.find(corner_count, links)
}

// The links are all of the streets that are open, and no others.
pub spec fn are_the_open(links: [Link], streets: [Link], closed: [Size]) -> Bool {
  (every link in links { is_open(link, streets, closed) })
    and every number, street in streets { closed.has(number) or links.has(street) }
}

pub spec fn is_open(link: Link, streets: [Link], closed: [Size]) -> Bool {
  any number, street in streets { street == link and not closed.has(number) }
}

fn cell(from: Corner, to: Corner) -> Int { to * max_corners + from }

pub fn Routes.seconds(self, from: Corner, to: Corner) -> Seconds {
  if from == to { 0 } else { @times[cell(from, to)] }
}

pub fn Routes.has_street(self, from: Corner, to: Corner, seconds: Int) -> Bool {
  claim result == is_street(@links, from, to, seconds)

  @links.any(link => link.seconds == seconds and [(from, to), (to, from)].has((link.a, link.b)))
}

pub fn Routes.first_leg(self, from: Corner, to: Corner) -> Leg {
  require from != to and from < @corner_count and to < @corner_count
  claim result.seconds + @seconds(result.to, to) == @seconds(from, to)
  claim is_street(@links, from, result.to, result.seconds)

  next = @next_corners[cell(from, to)]
  Leg { to: next, seconds: @seconds(from, to) - @seconds(next, to) }
}

// No way along the streets is quicker than the table says. Each leg starts where the last ended.
pub proof fn no_way_is_quicker(routes: Routes, from: Corner, to: Corner, legs: [Leg]) {
  require to < routes.corner_count and is_way(routes.links, from, to, legs)
  claim routes.seconds(from, to) <= legs.sum(leg => leg.seconds)

  if legs.first() is some(leg) { no_way_is_quicker(routes, leg.to, to, legs[1..]) }
}

// So a street can't bring a van nearer by more than its own time.
pub proof fn no_street_is_quicker(
  routes: Routes,
  from: Corner,
  to: Corner,
  seconds: Int,
  goal: Corner,
) {
  require goal < routes.corner_count and is_street(routes.links, from, to, seconds)
  claim routes.seconds(from, goal) <= seconds + routes.seconds(to, goal)
}

pub spec fn is_way(links: [Link], from: Corner, to: Corner, legs: [Leg]) -> Bool {
  leg = legs.first() else return from == to
  is_street(links, from, leg.to, leg.seconds) and is_way(links, leg.to, to, legs[1..])
}

// Every corner on the way, including both ends.
pub fn Routes.path(self, from: Corner, to: Corner) -> List<Corner> {
  claim result.first() == from and result.last() == to
  claim every at in 1..result.size { @is_step(result[at - 1], result[at], to) }

  var corners: List<Corner> = [from], here = from
  while here != to {
    invariant corners.first() == from and corners.last() == here

    here = @first_leg(here, to).to
    corners.push(here)
  }

  corners
}

// A street joins the two corners, and is on a quickest way to the goal.
spec fn Routes.is_step(self, from: Corner, to: Corner, goal: Corner) -> Bool {
  is_street(@links, from, to, @seconds(from, goal) - @seconds(to, goal))
}
