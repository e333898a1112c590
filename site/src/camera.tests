import ./frame { outer_corner }
import ./holes { Hole, position }
import ./point { distance }

test "the place under a pin's head is that pin's" (tilt: Tilt, hole: Hole, depth: Depth) {
  camera = Camera(tilt)
  spot = camera.project(position(hole), head_height(depth))
  found = camera.place_under(point(spot.x, spot.y), head_height(depth))
  expect distance(found, position(hole)) < 0.001
  expect 0.0 < spot.x < picture_width and 0.0 < spot.y < picture_height
}

test "the top of the board comes nearer when it's tilted forward" {
  (top, bottom) = (point(0.0, -30.0), point(0.0, 30.0))
  expect Camera(40).project(top, 0.0).scale > Camera(40).project(bottom, 0.0).scale
  expect Camera(-40).project(top, 0.0).scale < Camera(-40).project(bottom, 0.0).scale
}

test "a spot above the horizon is beyond the far edge" {
  expect Camera(-60).place_under(point(640.0, -9000.0), 0.0).y < -100.0
}

test "the whole frame is in the picture at every tilt" {
  for tilt in -60..=60 {
    for corner in [
      outer_corner,
      -outer_corner,
      outer_corner.times(point(1.0, -1.0)),
      outer_corner.times(point(-1.0, 1.0)),
    ] {
      spot = Camera(tilt).project(corner, 0.0)
      expect 0.0 < spot.x < picture_width and 0.0 < spot.y < picture_height
    }
  }
}
