// A ray from inside an outline crosses it an odd number of times.
fn is_enclosed(at: Vec2, lines: [Mark]) -> Bool {
  crossed = lines.count(line => {
    if (line.from.y > at.y) == (line.to.y > at.y) { return false }
    line.from.mix(line.to, (at.y - line.from.y) / (line.to.y - line.from.y)).x > at.x
  })

  crossed % 2 == 1
}

test "the outlines enclose every district's corners, and none of the outskirts'" {
  city = City()
  areas = Areas(city, city.walking_routes())
  lines = outlines(city, areas)
  for corner, at in city.corners {
    expect (corner, is_enclosed(at, lines)) == (corner, areas.at(corner) != :outskirts)
  }
}

test "a diamond stands at its door, and is larger for each further refusal" {
  city = City()
  doors: List<Corner> = List.filled_by(300, door => door)
  all = diamonds(city, Map.of(doors, door => (door, door + 1)))
  expect all.map(diamond => diamond.from) == city.corners[..300]
  for door in 1..300 { expect all[door].radius > all[door - 1].radius }
}
