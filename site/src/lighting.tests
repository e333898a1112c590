import ./holes { hole_near }
import ./point { point }

test "a raised disk is brighter than the flat, and its shadow falls to the lower right" {
  pins = List.filled_by(hole_count, hole => {
    Pin { hole, friction: 500, depth: if position(hole).length() < 10.0 { 100 } else { 0 } }
  })

  lit = brightness(pins, 0, List.filled(hole_count, Jolt(0)))
  (top, flat) = (lit[hole_near(point(0.0, 0.0))], lit[hole_near(point(-20.0, 10.0))])
  expect top > 1.5 * flat
  expect lit[hole_near(point(9.5, 7.5))] < 0.5 * lit[hole_near(point(-9.5, -7.5))]
}
