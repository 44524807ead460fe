import shading { vec2 }

// Drives a van east at ten meters a second.
fn drive(edit ropes: Ropes, from: Int, to: Int, skein: Skein) {
  for second in from..to {
    pose = Pose { at: vec2(F32(second) * 10, 0), forward: vec2(1, 0) }
    ropes.pay_out(0, pose, skein, F32(second))
    ropes.forget_faded(F32(second))
  }
}

test "a rope is laid without gaps while someone is aboard, and not otherwise" {
  var ropes = Ropes()
  drive(edit ropes, 0, 5, Skein.of([]))
  drive(edit ropes, 5, 10, Skein.of([2, 5]))
  drive(edit ropes, 10, 15, Skein.of([]))
  expect ropes.stitches.map(stitch => (stitch.from.at.x, stitch.to.at.x))
    == [(50, 60), (60, 70), (70, 80), (80, 90)]
}

test "old rope is forgotten" {
  var ropes = Ropes()
  drive(edit ropes, 0, 2000, Skein.of([1]))
  expect ropes.stitches.size == 361
}

test "two strands lie on opposite sides, and change places in half a turn" {
  sight = Sight { pixel: 0.1, now: 0, time: 0, emphasis: 1 }
  (red, blue) = (0, 1)
  left = Fiber {
    aside: 6,
    radius: 6,
    twist: tau / 4,
    pitch: 0,
    age: 0,
    skein: Skein.of([red, blue]),
  }

  expect left.color(sight) is some(color) and color.r > color.b * 2
  expect Fiber { ..left, aside: -6 }.color(sight) is some(color) and color.b > color.r * 2
  expect Fiber { ..left, twist: tau * 0.75 }.color(sight) is some(color) and color.b > color.r * 2
}
