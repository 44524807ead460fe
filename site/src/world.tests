fn a_world() -> World {
  city = City()
  World(city, Scenario(city), 25)
}

test "each van is drawn by the street that it's on, with as many riders as it has" {
  var world = a_world()
  for _ in 0..40 {
    world.advance(7.3)
    for number, body in world.bodies {
      at = body.pose_at(world.part).at
      goal = world.service.vans[number].spot.corner
      streets = world.city.streets.filter(street => street.a == goal or street.b == goal)
      expect streets.any(street => world.city.distance_to(street, at) < 70)
      expect body.riders.size == world.service.vans[number].aboard.size
    }
  }
}
