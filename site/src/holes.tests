import ./point { distance, point }

test "the holes are centered on the board" {
  expect hole_count == 7200
  expect distance(position(0), point(-47.75, -32.043)) < 0.001
  expect distance(position(2 * columns - 1), point(47.75, -31.177)) < 0.001
  expect distance(position(hole_count - 1), point(47.25, 32.043)) < 0.001
}

test "a hole's neighbors are just the holes that are one pitch from it" (hole: Hole) {
  touching = List.filled_by(hole_count, other => Int(other)).filter(other => {
    distance(position(other), position(hole)).is_near(1.0, 0.001)
  })

  expect neighbors(hole).filter(other => other != hole).map(other => Int(other)).sorted()
    == touching
}

test "every hole is found from its own position" {
  for hole in 0..hole_count { expect hole_near(position(hole) + point(0.3, -0.3)) == hole }
}

test "a place beyond the board finds a hole at the edge" {
  expect hole_near(point(-500.0, -500.0)) == 0
  expect hole_near(point(500.0, 500.0)) == hole_count - 1
}
