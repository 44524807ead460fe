// The quickest ways between the corners of a street map.
part search

pub const max_corners = 384

const a_day = 86_400

pub type Corner = Int where 0 <= it < max_corners
pub type Seconds = Int where 0 <= it <= a_day

// A street that can be traveled in either direction.
pub data Link { a: Corner, b: Corner, seconds: Seconds } where seconds > 0

// One street of a longer way.
pub data Leg { to: Corner, seconds: Seconds }

// One of the links joins these two corners, and takes just this long.
pub spec fn is_street(links: [Link], from: Int, to: Int, seconds: Int) -> Bool {
  any link in links {
    link.seconds == seconds and ((link.a, link.b) == (from, to) or (link.b, link.a) == (from, to))
  }
}

// For one goal, how far it is from each corner, and which corner to head for next.
data Row { times: List<Seconds>, next: List<Corner> }

// Only the first `corner_count` corners are on the map, and `links` are its streets. Each row takes
// a search of the whole map, so a corner only has one if it was asked for as a goal.
pub type Routes {
  pub readonly corner_count: Size,
  pub readonly links: List<Link>,
  rows: List<Row?>,
} where rows.size == max_corners
  claim @corner_count <= max_corners
  claim every goal, found in @rows {
    if found is some(row) {
      row.times.size == @corner_count and leads_to(goal, @links, row.times, row.next)
    }
  }

pub fn Routes.has_goal(self, corner: Corner) -> Bool { @rows[corner] is not none }

pub spec fn Routes.is_complete(self) -> Bool {
  every corner: Corner { @has_goal(corner) == (corner < @corner_count) }
}

// From each corner, the next is one real street away, and that much nearer to the goal. No street
// is a short cut.
spec fn leads_to(goal: Int, links: [Link], times: [Seconds], next: [Corner]) -> Bool {
  opaque

  0 <= goal < times.size == next.size
    and times[goal] == 0
    and (every from in 0..times.size {
      from == goal
        or (next[from] < times.size
          and is_street(links, from, next[from], times[from] - times[next[from]]))
    })
    and every link in links {
      link.a < times.size
        and link.b < times.size
        and times[link.a] <= times[link.b] + link.seconds
        and times[link.b] <= times[link.a] + link.seconds
    }
}

// Returns none if the links leave any of the first `corner_count` corners cut off from a goal.
pub fn Routes.toward(goals: [Corner], corner_count: Size, take links: List<Link>) -> Routes? {
  require corner_count <= max_corners and goals.all(goal => goal < corner_count)
  claim if result is some(found) {
    found.corner_count == corner_count
      and found.links == links
      and every corner: Corner { found.has_goal(corner) == goals.has(corner) }
  }

  exits = exits_of(corner_count, links)
  var rows: List<Row?> = List.filled(max_corners, none)
  for goal in goals {
    if rows[goal] is not none { continue }
    var times: List<Seconds> = List.filled(corner_count, a_day)
    var next: List<Corner> = List.filled(corner_count, 0)
    spread_from(goal, exits, edit times, edit next)
    if times.has(a_day) { return none }
    proof settled_row_leads(goal, links, exits, times, next)
    rows[goal] = Row { times, next }
  }

  Routes { corner_count, links, rows }
}

// Finds the routes between every two corners.
pub fn Routes.find(corner_count: Size, links: [Link]) -> Routes? {
  require corner_count <= max_corners
  claim if result is some(found) {
    found.corner_count == corner_count and found.links == links and found.is_complete()
  }

  every_corner: List<Corner> = List.filled_by(corner_count, corner => corner)
  Routes.toward(every_corner, corner_count, links)
}

// Finds the routes that keep off the closed streets, which are known by their positions.
pub fn Routes.avoiding(closed: [Size], corner_count: Size, streets: [Link]) -> Routes? {
  claim if result is some(found) {
    found.corner_count == corner_count
      and are_the_open(found.links, streets, closed)
      and found.is_complete()
  }

  var links = List<Link>()
  for number, street in streets {
    if not closed.has(number) { links.push(street) }
  }

  Routes.find(corner_count, links)
}

// The links are all of the streets that are open, and no others.
pub spec fn are_the_open(links: [Link], streets: [Link], closed: [Size]) -> Bool {
  (every link in links { is_open(link, streets, closed) })
    and every number, street in streets { closed.has(number) or links.has(street) }
}

pub spec fn is_open(link: Link, streets: [Link], closed: [Size]) -> Bool {
  any number, street in streets { street == link and not closed.has(number) }
}

// A way that the map doesn't know counts as taking a day.
pub fn Routes.seconds(self, from: Corner, to: Corner) -> Seconds {
  if from == to { return 0 }
  if @rows[to] is some(row) and from < row.times.size { row.times[from] } else { a_day }
}

pub fn Routes.has_street(self, from: Corner, to: Corner, seconds: Int) -> Bool {
  claim result == is_street(@links, from, to, seconds)

  @links.any(link => link.seconds == seconds and [(from, to), (to, from)].has((link.a, link.b)))
}

pub fn Routes.first_leg(self, from: Corner, to: Corner) -> Leg {
  require from != to and from < @corner_count and @has_goal(to)
  claim result.seconds + @seconds(result.to, to) == @seconds(from, to)
  claim is_street(@links, from, result.to, result.seconds)

  row = @rows[to] else panic("each goal has a row")
  next = row.next[from]
  Leg { to: next, seconds: @seconds(from, to) - @seconds(next, to) }
}

// No way along the streets is quicker than the table says. Each leg starts where the last ended.
pub proof fn no_way_is_quicker(routes: Routes, from: Corner, to: Corner, legs: [Leg]) {
  require routes.has_goal(to) and is_way(routes.links, from, to, legs)
  claim routes.seconds(from, to) <= legs.sum(leg => leg.seconds)

  if legs.first() is some(leg) { no_way_is_quicker(routes, leg.to, to, legs[1..]) }
}

// So a street can't bring a van nearer by more than its own time.
pub proof fn no_street_is_quicker(
  routes: Routes,
  from: Corner,
  to: Corner,
  seconds: Int,
  goal: Corner,
) {
  require routes.has_goal(goal) and is_street(routes.links, from, to, seconds)
  claim routes.seconds(from, goal) <= seconds + routes.seconds(to, goal)
}

pub spec fn is_way(links: [Link], from: Corner, to: Corner, legs: [Leg]) -> Bool {
  leg = legs.first() else return from == to
  is_street(links, from, leg.to, leg.seconds) and is_way(links, leg.to, to, legs[1..])
}

// Every corner on the way, including both ends.
pub fn Routes.path(self, from: Corner, to: Corner) -> List<Corner> {
  claim result.first() == from and result.last() == to
  claim every at in 1..result.size { @is_step(result[at - 1], result[at], to) }

  var corners: List<Corner> = [from], here = from
  while here != to {
    invariant corners.first() == from and corners.last() == here

    here = @first_leg(here, to).to
    corners.push(here)
  }

  corners
}

// A street joins the two corners, and is on a quickest way to the goal.
spec fn Routes.is_step(self, from: Corner, to: Corner, goal: Corner) -> Bool {
  is_street(@links, from, to, @seconds(from, goal) - @seconds(to, goal))
}
