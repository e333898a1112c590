// Feet, seen from below with the toe at the top. Each gives the height at a place from -1 to 1.
import ./point { Point, point, turned }
import ./sculpt { disk, ease, join, mirrored, oval, rod, rounded }

// A horse's hoof has a hard wall round a hollow sole, and a wedge called the frog between its
// heels.
pub fn hoof(place: Point) -> F64 {
  half = mirrored(place)
  outline =
    join(oval(half, point(0.0, -0.08), point(0.86, 0.86)), disk(half, point(0.36, 0.6), 0.33), 0.12)
  wedge = (half.y + 0.42) * 0.36 - half.x
  wall = ease(outline, 0.27, 0.17) * ease(wedge, -0.03, -0.13)
  sole = 0.4 * ease(wedge, -0.02, -0.14)
  cleft = ease(rod(half, point(0.0, 0.3), 0.0, point(0.0, 0.95), 0.1), -0.05, 0.05)
  frog = 0.9 * rounded(wedge, 0.12) * (1.0 - 0.75 * cleft)
  rounded(outline, 0.07) * max(max(wall, sole), max(frog, 0.08))
}

pub fn horseshoe(place: Point) -> F64 {
  half = mirrored(place)
  off_center_line = oval(half, point(0.0, 0.0), point(0.68, 0.76)).abs()
  band = min(0.17 - off_center_line, join(half.x - 0.3, -half.y, 0.1))
  heel = rod(half, point(0.4, 0.78), 0.13, point(0.52, 0.8), 0.13)
  var height = max(0.8 * rounded(band, 0.07), rounded(heel, 0.07))
  for degrees in [32.0, 62.0, 92.0] {
    nail = turned(point(0.0, -1.0), degrees.to_radians()).times(point(0.68, 0.76))
    height *= ease(disk(half, nail, 0.065), 0.02, -0.02)
  }

  height
}

// A deer's hoof is cloven in two, with a pair of dewclaws behind.
pub fn deer_hoof(place: Point) -> F64 {
  half = mirrored(place)
  outer_edge = oval(half, point(0.02, 0.06), point(0.62, 1.02))
  cleft = half.x - 0.05 - 0.12 * (half.y + 0.05) * (half.y + 0.05)
  heel = max(disk(half, point(0.33, 0.2), 0.29), 0.2 - half.y)
  toe = -join(-outer_edge, -min(cleft, heel), 0.06)
  dewclaw = rod(half, point(0.42, 0.68), 0.1, point(0.5, 0.87), 0.06)
  max(rounded(toe, 0.2) * (0.88 - 0.14 * half.y), 0.65 * rounded(dewclaw, 0.1))
}

pub fn paw(place: Point) -> F64 {
  half = mirrored(place)
  pad = join(disk(half, point(0.0, 0.28), 0.31), disk(half, point(0.28, 0.58), 0.27), 0.25)
  inner_toe = rod(half, point(0.25, -0.34), 0.19, point(0.26, -0.54), 0.15)
  outer_toe = rod(half, point(0.65, 0.06), 0.18, point(0.72, -0.12), 0.14)
  inner_claw = rod(half, point(0.26, -0.8), 0.06, point(0.24, -0.93), 0.03)
  outer_claw = rod(half, point(0.79, -0.37), 0.06, point(0.8, -0.5), 0.03)
  toes = 0.92 * rounded(max(inner_toe, outer_toe), 0.18)
  max(max(rounded(pad, 0.32), toes), 0.6 * rounded(max(inner_claw, outer_claw), 0.05))
}
