import shading { vec2 }

test "a rider's dye differs from the others in the van" (rider: u16, taken: List<Dye>) {
  if Set.of(taken).size < dye_count { expect not taken.has(choose_dye(rider, taken)) }
}

test "a walker uses up the path from its start" {
  path = [vec2(0, 0), vec2(100, 0), vec2(100, 100)]
  expect rest_of(path, 0) == path
  expect rest_of(path, 0.75) == [vec2(100, 50), vec2(100, 100)]
  expect rest_of(path, 1) == [vec2(100, 100)]
  expect rest_of(path[..1], 0.5) == [vec2(0, 0)]
}
