// The street map, which is the same on every visit.
import shading { Vec2 }
import ../rules/routes { Corner, Link, Routes }
import ./island { Cell, cell }
import ./layout { District }

const walking_speed: F32 = 1.4

// Speeds are in meters a second, and allow for lights and traffic.
pub table Road | speed: F32 | half_width: F32 {
  side_street  | 3.6        | 9
  avenue       | 9          | 16
}

pub data Street { a: Corner, b: Corner, road: Road }

pub type City {
  pub readonly corners: List<Vec2> = [],
  pub readonly streets: List<Street> = [],
  corner_by_cell: Map<Cell, Corner> = Map(),
}

pub fn City.new() -> City {
  var city = City {}
  for row in 0..island.rows {
    for column in 0..island.columns { city.add_corner(cell(column, row)) }
  }

  for avenue in layout.avenues { city.add_avenue(avenue) }
  for here in city.cells() {
    city.add_side_street(here, here.plus(1, 0), here.plus(0, -1))
    city.add_side_street(here, here.plus(0, 1), here.plus(-1, 0))
  }

  city
}

fn City.add_corner(edit self, here: Cell) {
  is_in_park = layout.is_park(here) and layout.is_park(here.plus(-1, -1))
  if is_in_park or island.inland(here.place()) < 22 { return }
  @corner_by_cell[here] = @corners.size
  @corners.push(here.place())
}

fn City.add_avenue(edit self, bends: [Cell]) {
  var here = bends[0], last_dry = @corner_at(bends[0])
  for bend in bends {
    while here != bend {
      here = here.plus((bend.column - here.column).clamp(-1, 1), (bend.row - here.row).clamp(-1, 1))
      b = @corner_at(here) else continue
      if last_dry is some(a) { @streets.push(Street { a, b, road: :avenue }) }
      last_dry = b
    }
  }
}

// The street runs between two blocks: the one at `from`, and the one at `flank`.
fn City.add_side_street(edit self, from: Cell, to: Cell, flank: Cell) {
  (some(a), some(b)) = (@corner_at(from), @corner_at(to)) else return
  if layout.is_park(from) and layout.is_park(flank) { return }
  if island.inland(from.place().mix(to.place(), 0.5)) < 10 { return }
  if @street_between(a, b) is none { @streets.push(Street { a, b, road: :side_street }) }
}

// ## Looking things up

// The cells that have a corner.
pub fn City.cells(self) -> List<Cell> { @corner_by_cell.keys() }

pub fn City.corner_at(self, here: Cell) -> Corner? { @corner_by_cell.get(here) }

pub fn City.street_between(self, a: Corner, b: Corner) -> Size? {
  @streets.find_where(street => (street.a, street.b) == (a, b) or (street.b, street.a) == (a, b))
}

pub fn City.nearest_corner(self, at: Vec2) -> Corner {
  @nearest(@corners.size, corner => (@corners[corner] - at).length())
}

pub fn City.middle_of(self, district: District) -> Corner {
  @corner_at(district.center) else panic("a district's middle is on dry land")
}

pub fn City.corners_within(self, meters: F32, at: Vec2) -> List<Corner> {
  var near = List<Corner>()
  for corner, place in @corners {
    if (place - at).length() <= meters { near.push(corner) }
  }

  near
}

pub fn City.nearest_street(self, at: Vec2) -> Size {
  @nearest(@streets.size, number => @distance_to(@streets[number], at))
}

fn City.nearest(self, count: Size, distance: fn(Size) -> F32) -> Size {
  var best: Size = 0
  for number in 1..count {
    if distance(number) < distance(best) { best = number }
  }

  best
}

pub fn City.distance_to(self, street: Street, at: Vec2) -> F32 {
  distance_to_line(at, @corners[street.a], @corners[street.b])
}

pub fn distance_to_line(at: Vec2, from: Vec2, to: Vec2) -> F32 {
  along = (at - from).dot(to - from) / max((to - from).length_squared(), 0.0001)
  (at - from.mix(to, shading.saturate(along))).length()
}

// ## Getting around

// Each street, with the time that it takes a van.
pub fn City.driving_links(self) -> List<Link> {
  claim result.size == @streets.size
  claim every number, link in result {
    (link.a, link.b) == (@streets[number].a, @streets[number].b)
  }

  @streets.map(street => @link(street, street.road.speed))
}

// People can walk along any street, even one that's closed to vans.
pub fn City.walking_routes(self) -> Routes {
  Routes.find(@corners.size, @streets.map(street => @link(street, walking_speed)))
    else panic("the city is in one piece")
}

fn City.link(self, street: Street, speed: F32) -> Link {
  meters = (@corners[street.a] - @corners[street.b]).length()
  Link { a: street.a, b: street.b, seconds: (meters / speed).round().to_int_clamped(1, 3600) }
}
