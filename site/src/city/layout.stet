// What the town planners decided: where the avenues, the parks and the busy districts are.
import shading { Vec2, exp }
import ./island { Cell, cell }

// An avenue runs straight or diagonally from each of its cells to the next, and bridges any water.
pub const avenues: List<List<Cell>> = [
  [cell(2, 4), cell(21, 4)],
  [cell(0, 9), cell(23, 9)],
  [cell(2, 14), cell(21, 14)],
  [cell(4, 1), cell(4, 16)],
  [cell(14, 0), cell(14, 17)],
  [cell(20, 2), cell(20, 15)],
  [cell(14, 9), cell(19, 4)],
  [cell(4, 9), cell(8, 13), cell(8, 14)],
]

// No street crosses a park.
pub data Park { north_west: Cell, south_east: Cell }

pub const parks = [
  Park { north_west: cell(16, 11), south_east: cell(19, 13) },
  Park { north_west: cell(5, 5), south_east: cell(7, 8) },
]

// Whether the block to the south-east of this cell is part of a park.
pub fn is_park(block: Cell) -> Bool {
  parks.any(
    park => park.north_west.column <= block.column < park.south_east.column
      and park.north_west.row <= block.row < park.south_east.row
  )
}

// `pull` is how many times busier than a quiet corner the middle of a district is, and `radius` is
// how many meters it spreads.
pub table District | title: Str   | center: Cell | pull: F32 | radius: F32 {
  downtown         | "Downtown"   | cell(15, 8)  | 14        | 260
  station          | "Station"    | cell(3, 10)  | 18        | 170
  university       | "University" | cell(19, 3)  | 13        | 190
  old_town         | "Old Town"   | cell(5, 3)   | 9         | 210
  market           | "Market"     | cell(13, 14) | 11        | 190
  docks            | "Docks"      | cell(21, 12) | 8         | 170
}

// How many trips start and end at a place, compared with a quiet corner.
pub fn bustle(at: Vec2) -> F32 {
  var total: F32 = 1
  for district in District.all {
    distance = (at - district.center.place()).length() / district.radius
    total += district.pull * exp(-distance * distance)
  }

  total
}
