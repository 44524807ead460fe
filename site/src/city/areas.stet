// The seven areas that service is judged in. They follow from the city alone, so no plan moves
// them.
import ../rules/routes { Corner, Routes }
import ./city { City }
import ./layout { District }

const reach_seconds = 5 * 60

pub table Area | district: District? {
  downtown     | :downtown
  station      | :station
  university   | :university
  old_town     | :old_town
  market       | :market
  docks        | :docks
  outskirts    | none
}

pub fn Area.title(self) -> Str { @district?.title else "Outskirts" }

// The area of each of the city's corners.
pub type Areas { by_corner: List<Area> }

// `walks` are the city's walking routes, which take too long to find again.
pub fn Areas.new(city: City, walks: Routes) -> Areas {
  var by_corner = List.filled(city.corners.size, Area.outskirts)
  for area in Area.all {
    middle = city.middle_of(area.district else continue)
    for corner in 0..by_corner.size {
      if walks.seconds(corner, middle) <= reach_seconds { by_corner[corner] = area }
    }
  }

  Areas { by_corner }
}

pub fn Areas.at(self, corner: Corner) -> Area { @by_corner[corner] }
