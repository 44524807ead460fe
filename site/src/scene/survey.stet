// What "Who's turned away" lays over the map: the districts' outlines, and a diamond at each door
// where a fleet refused someone.
import shading { Vec2, sqrt, srgb }
import ../city/areas { Area, Areas }
import ../city/city { City }
import ../city/island { Cell, cell }
import ../rules/routes { Corner }
import ./marks { Mark }

// style.css has the same colors, for the key.
pub const amber = srgb(0xffb52e)
pub const chalk = srgb(0xb9c8ff)

pub fn diamonds(city: City, refusals: Map<Corner, Int>) -> List<Mark> {
  refusals.map((door, count) => {
    marks.round(:diamond, city.corners[door], 6 + sqrt(F32(count)) * 12, amber.opaque())
  })
}

// What's outside every outline is Outskirts.
pub fn outlines(city: City, areas: Areas) -> List<Mark> {
  var lines = List<Mark>()
  for area in Area.all {
    if area == :outskirts { continue }
    for row in -1..island.rows {
      for column in -1..island.columns {
        for line in crossings(cell(column, row), here => is_in(area, here, city, areas)).chunks(2) {
          marks.add_path(edit lines, :line, line, 2.6, chalk.opaque())
        }
      }
    }
  }

  lines
}

fn is_in(area: Area, here: Cell, city: City, areas: Areas) -> Bool {
  city.corner_at(here) is some(corner) and areas.at(corner) == area
}

// Where an outline enters and leaves the block to the south-east of a cell. It crosses a side a
// little short of halfway, so that two districts that touch each keep a line of their own.
fn crossings(block: Cell, is_inside: fn(Cell) -> Bool) -> List<Vec2> {
  round = [block, block.plus(1, 0), block.plus(1, 1), block.plus(0, 1)]
  var found = List<Vec2>()
  for side, from in round {
    to = round[(side + 1) % 4]
    if is_inside(from) == is_inside(to) { continue }
    found.push(from.place().mix(to.place(), if is_inside(from) { 0.45 } else { 0.55 }))
  }

  found
}
