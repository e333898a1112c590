import ./holes { hole_near }

// It's 40 pitches square, and rises from nothing at its left edge to full height at its right.
fn ramp() -> Mould { Mould.cast(40.0, place => (place.x + 1.0) / 2.0) }

const origin = position(hole_near(point(0.0, 0.0)))

fn reach_at(pose: Pose, sunk: Depth, x: F64, y: F64) -> Int {
  ramp().reach(pose, sunk)[hole_near(origin + point(x, y))]
}

test "a mould reaches as far as it's high, and nowhere beyond its edges" {
  pose = Pose { place: origin }
  expect [-22.0, -10.0, 0.0, 10.0, 22.0].map(x => reach_at(pose, 100, x, 0.0)) == [0, 25, 50, 75, 0]
  expect reach_at(pose, 100, 0.0, 19.0) == 50 and reach_at(pose, 100, 0.0, 22.5) == 0
}

test "a mould that's part of the way in only reaches with its high parts" {
  pose = Pose { place: origin }
  expect [-10.0, 0.0, 10.0].map(x => reach_at(pose, 60, x, 0.0)) == [0, 10, 35]
  expect ramp().reach(pose, 0).all(reach => reach == 0)
}

test "a mould can be moved, resized and turned clockwise" {
  expect reach_at(Pose { place: origin + point(10.0, 0.0) }, 100, 0.0, 0.0) == 25
  expect reach_at(Pose { place: origin, size: 2.0 }, 100, 20.0, 0.0) == 75

  // Twelve rows are 10.4 pitches.
  quarter_turn = Pose { place: origin, degrees: 90.0 }
  expect reach_at(quarter_turn, 100, 0.0, 10.4) == 76
    and reach_at(quarter_turn, 100, 0.0, -10.4) == 24
}
