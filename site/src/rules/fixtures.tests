// A tiny town for the rules' tests, whose times can be worked out by hand.
import ./insertion { Trip }
import ./routes { Corner, Link, Routes }

pub const ring_size = 10

pub type RingCorner = Int where 0 <= it < ring_size

// Ten corners in a ring, 100 seconds apart. `closed` leaves out the street that follows a corner.
pub fn ring_road(closed: Int? = none) -> Routes {
  var links = List<Link>()
  for a in 0..ring_size {
    if closed != a { links.push(Link { a, b: (a + 1) % ring_size, seconds: 100 }) }
  }

  Routes.find(ring_size, links) else panic("a ring with one gap is still in one piece")
}

pub fn trip(
  rider: Int,
  from: Corner,
  to: Corner,
  arrive_by: Int = 9000,
  ready_at: Int = 0,
) -> Trip {
  Trip { rider, from, to, ready_at, board_by: arrive_by, arrive_by }
}
