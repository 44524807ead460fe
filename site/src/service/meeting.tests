import ../rules/fixtures { ring_road }

test "a rider walks to the nearest point that's in reach, and otherwise stays at the door" {
  expect walk_from(3, [0, 5], ring_road(), 300) == Walk { curb: 5, seconds: 200 }
  expect walk_from(3, [0, 5], ring_road(), 200) == Walk { curb: 5, seconds: 200 }
  expect walk_from(3, [0, 5], ring_road(), 199) == Walk { curb: 3, seconds: 0 }
  expect walk_from(3, [], ring_road(), 300) == Walk { curb: 3, seconds: 0 }
}
