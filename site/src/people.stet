// The things that everyone tries first. Each gives the height at a place from -1 to 1.
import ./point { Point, point }
import ./sculpt { bump, disk, ease, join, mirrored, oval, rod, rounded }

// Each finger runs from its knuckle to its tip.
const fingers = [
  (point(-0.2, -0.04), point(-0.36, -0.72)),
  (point(0.02, -0.1), point(0.02, -0.86)),
  (point(0.23, -0.04), point(0.35, -0.73)),
  (point(0.4, 0.1), point(0.67, -0.4)),
]

pub fn palm(place: Point) -> F64 {
  middle = oval(place, point(0.09, 0.36), point(0.42, 0.5))
  thumb = rod(place, point(-0.14, 0.56), 0.2, point(-0.72, 0.06), 0.085)
  var inside = join(middle, thumb, 0.1), pads = bump(place, point(-0.68, 0.1), point(0.13, 0.13))
  for (knuckle, tip) in fingers {
    inside = join(inside, rod(place, knuckle, 0.1, tip, 0.082), 0.04)
    pads += bump(place, knuckle.mix(tip, 0.92), point(0.13, 0.13))
    pads += 0.7 * bump(place, knuckle + point(0.0, 0.1), point(0.11, 0.11))
  }

  pads += bump(place, point(-0.13, 0.56), point(0.2, 0.22))
  pads += 0.8 * bump(place, point(0.34, 0.56), point(0.14, 0.24))
  hollow = bump(place, point(0.1, 0.33), point(0.17, 0.2))
  rounded(inside, 0.1) * (0.74 + 0.25 * pads - 0.26 * hollow)
}

pub fn face(place: Point) -> F64 {
  half = mirrored(place)
  narrowing = 1.0 - 0.2 * ease(half.y, 0.0, 1.0)
  head = 0.6 * rounded(oval(half, point(0.0, 0.0), point(0.7 * narrowing, 0.96)), 0.5)
  if head == 0.0 { return 0.0 }
  brow = 0.12 * bump(half, point(0.27, -0.33), point(0.24, 0.07))
  eye = 0.24 * bump(half, point(0.28, -0.13), point(0.13, 0.055))
    - 0.33 * bump(half, point(0.26, -0.15), point(0.19, 0.12))
  bridge = 0.22 * bump(half, point(0.0, 0.0), point(0.075, 0.22))
  nose = bridge + 0.3 * bump(half, point(0.0, 0.19), point(0.125, 0.095))
  cheek = 0.11 * bump(half, point(0.37, 0.15), point(0.17, 0.16))
  chin = 0.15 * bump(half, point(0.0, 0.79), point(0.17, 0.1))
  head + brow + eye + nose + cheek + smile(half) + chin
}

fn smile(half: Point) -> F64 {
  curved = half + point(0.0, 0.9 * half.x * half.x)
  lips = 0.2 * bump(curved, point(0.0, 0.51), point(0.23, 0.1))
  lips - 0.36 * bump(curved, point(0.0, 0.51), point(0.28, 0.032))
}

// Its top is flat, so that it pushes a line of pins all the way.
pub fn fingertip(place: Point) -> F64 { rounded(disk(place, point(0.0, 0.0), 0.45), 0.25) }

pub fn rolling_pin(place: Point) -> F64 {
  barrel = rounded(0.17 - place.x.abs(), 0.13) * rounded(0.62 - place.y.abs(), 0.03)
  handle = rod(point(place.x, place.y.abs()), point(0.0, 0.6), 0.04, point(0.0, 0.88), 0.075)
  max(barrel, 0.5 * rounded(handle, 0.07))
}
