// The three bridges, for any test that closes one.
import shading { Vec2, vec2 }
import ./city { City }
import ./island

// `street` is a bridge's position among the city's streets, and `at` is a place on its deck.
pub table Bridge | street: Size | at: Vec2 {
  north          | 5            | vec2(-370, -520)
  middle         | 26           | vec2(-140, 128)
  south          | 46           | vec2(-45, 745)
}

test "each bridge's place is on its street, and over the water" {
  (city, bridge) = (City(), each(Bridge.all))
  expect city.nearest_street(bridge.at) == bridge.street and island.inland(bridge.at) < 0
}
