import ./emboss { emboss }
import ./helpers { Degrees, Percent }
import ./holes { position }

// The ink is 37 by 12 pitches at 100%, with a margin all round.
test "letters are shrunk only if their ink wouldn't fit, and just until it does" {
  inked = List.filled_by(45 * 20, cell => 4 <= cell % 45 <= 40 and 4 <= cell / 45 <= 15)
  bar = Mould { ..emboss(inked, 45, 20) else panic("it has ink"), span: 45.0 }
  expect fitted_pose(bar, 2.0, 0.0) == Pose { size: 2.0 }
  expect fitted_pose(bar, 1.6, 90.0) == Pose { size: 1.6, degrees: 90.0 }
  expect fitted_pose(bar, 1.7, -90.0).size.is_near(62.0 / 37.0, 0.0001)
  expect fitted_pose(bar, 2.0, 45.0).size.is_near(62.0 * 2.0.sqrt() / 49.0, 0.0001)
  expect fitted_pose(bar, 3.0, 180.0).size.is_near(92.0 / 37.0, 0.0001)
}

type CellCount = Int where 1 <= it <= 120

// The ink is a block anywhere in the mould, since a line of text may have none.
test "fitted ink of any shape is all on the pins, and stops short of the rim" (
  left: CellCount,
  across: CellCount,
  top: CellCount,
  down: CellCount,
  percent: Percent,
  degrees: Degrees,
) {
  (width, height) = (left + across + 3, top + down + 3)
  inked = List.filled_by(width * height, cell => {
    left <= cell % width < left + across and top <= cell / width < top + down
  })

  mould = emboss(inked, width, height) else panic("it has ink")
  pose = fitted_pose(mould, F64(percent) / 100.0, F64(degrees))
  expect pose.size <= F64(percent) / 100.0 and pose.degrees == F64(degrees)
  pitches_per_cell = pose.size * mould.span / F64(width)
  for cell, has_ink in inked {
    arm = point(F64(2 * (cell % width) + 1 - width), F64(2 * (cell / width) + 1 - height)) / 2.0
    place = turned(arm * pitches_per_cell, pose.degrees.to_radians())
    if has_ink { expect place.x.abs() < 46.0 and place.y.abs() < 31.0 }
  }

  for hole, reach in mould.reach(pose, 100) {
    if position(hole).x.abs() > 47.0 or position(hole).y.abs() > 32.0 { expect reach <= 1 }
  }
}
