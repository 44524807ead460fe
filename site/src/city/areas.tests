fn corners_in(area: Area, city: City, areas: Areas) -> List<Int> {
  List.filled_by(city.corners.size, corner => corner).filter(corner => areas.at(corner) == area)
}

test "the areas have their names, middles and sizes" {
  city = City()
  areas = Areas(city, city.walking_routes())
  expect Area.all.map(area => area.title()).join(", ")
    == "Downtown, Station, University, Old Town, Market, Docks, Outskirts"
  expect District.all.map(district => city.middle_of(district)) == [164, 199, 60, 48, 291, 257]
  expect Area.all.map(area => corners_in(area, city, areas).size) == [27, 25, 26, 24, 20, 22, 195]
}

test "a corner 299 seconds from a middle is in its district, and one at 302 is in Outskirts" {
  city = City()
  walks = city.walking_routes()
  areas = Areas(city, walks)
  expect (walks.seconds(144, 164), areas.at(144)) == (299, Area.downtown)
  expect District.all.map(district => walks.seconds(224, city.middle_of(district))).min() == 302
  expect areas.at(224) == :outskirts
}

// So no corner is within reach of two middles.
test "each district has just the corners within five minutes of its middle" {
  city = City()
  walks = city.walking_routes()
  areas = Areas(city, walks)
  for number, middle in [164, 199, 60, 48, 291, 257] {
    for corner in 0..city.corners.size {
      expect (areas.at(corner) == Area.all[number]) == (walks.seconds(corner, middle) <= 300)
    }
  }
}
