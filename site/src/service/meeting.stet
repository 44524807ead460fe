// Where a rider meets the van.
import ../rules/routes { Corner, Routes, Seconds }

// A walk between a rider's door and the curb. It's no walk at all if the van comes to the door.
pub data Walk { curb: Corner, seconds: Seconds }

// A rider walks to the nearest meeting point, unless that takes longer than the limit. Of those
// that are equally near, it's the one at the highest-numbered corner.
pub spec fn is_right(
  walk: Walk,
  door: Corner,
  points: [Corner],
  walks: Routes,
  limit: Int,
) -> Bool {
  if walk.seconds > limit or walk.seconds != walks.seconds(door, walk.curb) { return false }
  if points.any(point => walks.seconds(door, point) <= limit) {
    points.has(walk.curb)
      and points.all(point => walk.seconds <= walks.seconds(door, point))
      and points.all(point => point <= walk.curb or walks.seconds(door, point) != walk.seconds)
  } else {
    walk.curb == door
  }
}

pub fn walk_from(door: Corner, points: [Corner], walks: Routes, limit: Seconds) -> Walk {
  claim is_right(result, door, points, walks, limit)

  if points.min_by(point => (walks.seconds(door, point), -point)) is some(curb)
      and walks.seconds(door, curb) <= limit {
    return Walk { curb, seconds: walks.seconds(door, curb) }
  }

  Walk { curb: door, seconds: 0 }
}
