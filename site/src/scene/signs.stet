// The marks for what the planner has done, or is about to do.
import shading { Vec2, srgb }
import ../city/city { City }
import ../rules/routes { Corner }
import ../service/scenario { Scenario }
import ./marks { Mark }

pub const mint = srgb(0x5ff0d2)
pub const warning_red = srgb(0xff4d4d)
pub const marquee = srgb(0xffd9a0)

// What a click would act on.
pub type Aim = meeting_point(Corner) | street(Size) | van_near(Vec2) | venue(Corner)

// Some marks are painted on the ground, and others stand above the ropes.
pub data Signs { painted: List<Mark> = [], standing: List<Mark> = [] }

pub fn Signs.of(city: City, scenario: Scenario) -> Signs {
  var signs = Signs {}
  for door in 0..city.corners.size { signs.add_footpath(city, scenario, door) }
  for point in scenario.points { signs.add_pin(city.corners[point]) }
  for street in scenario.closed { signs.add_roadblock(city, street, 1) }
  signs
}

pub fn Signs.of_aim(city: City, scenario: Scenario, aim: Aim?) -> Signs {
  var signs = Signs {}
  match aim else return signs {
    :meeting_point(point) => {
      var alone = copy scenario
      alone.points = [point]
      for door in 0..city.corners.size { signs.add_footpath(city, alone, door) }
      signs.standing.push(marks.round(:ring, city.corners[point], 36, mint.with_alpha(0.8)))
    }
    :street(street) => signs.add_roadblock(city, street, 0.45)
    :van_near(_) => {}
    :venue(corner) => {
      signs.painted.push(marks.round(:halo, city.corners[corner], 260, marquee.with_alpha(0.3)))
    }
  }

  signs
}

// The first street of the walk from a door. Together, these show each point's reach as its roots.
fn Signs.add_footpath(edit self, city: City, scenario: Scenario, door: Corner) {
  walk = scenario.walk_from(door)
  if walk.curb == door { return }
  next = scenario.walks.value.first_leg(door, walk.curb).to
  color = mint.with_alpha(0.26 - F32(walk.seconds) / 1700)
  marks.add_path(edit @painted, :line, [city.corners[door], city.corners[next]], 1.8, color)
  @painted.push(marks.round(:dot, city.corners[door], 4.5, color))
}

fn Signs.add_pin(edit self, at: Vec2) {
  @painted.push(marks.round(:halo, at, 140, mint.with_alpha(0.07)))
  @standing.push(marks.round(:pin, at, 21, mint.opaque()))
}

// The street is painted red, and has a barrier across each end.
fn Signs.add_roadblock(edit self, city: City, number: Size, strength: F32) {
  street = city.streets[number]
  (a, b) = (city.corners[street.a], city.corners[street.b])
  along = (b - a).normalize_or_zero()
  (ends, across) = ([a + along * 30, b - along * 30], along.perpendicular() * 19)
  paint = (warning_red * 0.35).with_alpha(0.8 * strength)
  marks.add_path(edit @painted, :line, ends, street.road.half_width * 0.8, paint)
  for end in ends {
    bar = [end - across, end + across]
    marks.add_path(edit @standing, :barrier, bar, 5.5, warning_red.with_alpha(strength))
  }
}
