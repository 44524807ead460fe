test "the roots of the doors at corners 46 and 47 lead to 67, though 48 is as near" {
  city = City()
  var scenario = Scenario(city)
  scenario.points = each([48, 67], [67, 48])
  (walks, roots) = (scenario.walks.value, Signs.of(city, scenario).painted)
  for door in [46, 47] {
    expect walks.seconds(door, 48) == walks.seconds(door, 67)
    expect scenario.walk_from(door).curb == 67
    root = roots.first_where(mark => mark.shape == :line and mark.from == city.corners[door])
    expect root?.to == city.corners[walks.first_leg(door, 67).to]
  }
}
