// Things from the beach. Each gives the height at a place from -1 to 1.
import math { pi, tau }
import ./point { Point, point, turned }
import ./sculpt { bump, ease, join, mirrored, rod, rounded }

// A scallop's ribs fan out from its hinge, which has an ear on each side.
pub fn scallop(place: Point) -> F64 {
  from_hinge = mirrored(place) - point(0.0, 0.86)
  (radius, angle) = (from_hinge.length(), from_hinge.x.atan2(-from_hinge.y))
  rib = (angle * 30.0).cos()
  rim = 1.74 - 0.72 * angle * angle + 0.035 * rib
  fan = min(rim - radius, (0.88 - angle) * radius + 0.06)
  swell = 0.5 + 0.36 * bump(place, point(0.0, 0.0), point(0.8, 0.85))
  shell = rounded(fan, 0.14) * (swell + 0.17 * rib * ease(radius, 0.15, 0.7))
  ears = min(0.44 - from_hinge.x, 0.17 - (from_hinge.y + 0.13).abs())
  max(shell, 0.36 * rounded(ears, 0.05))
}

// An ammonite is a ribbed tube, coiled in a spiral that grows by the same factor at each turn.
pub fn ammonite(place: Point) -> F64 {
  growth = 2.1
  centered = place - point(-0.16, 0.1)
  radius = max(centered.length(), 0.01)
  part_turn = centered.y.atan2(centered.x).floor_mod(tau) / tau

  // This is 0 at the outer edge of the shell's mouth, and goes down by 1 for each whorl inside it.
  whorl = (radius / 1.12).ln() / growth.ln() + 1.0 - part_turn
  if whorl > 0.0 { return 0.0 }
  across_tube = whorl - whorl.floor()
  rib = (part_turn * tau * 20.0 + across_tube * 2.0).cos() * ease(radius, 0.2, 0.55)
  (across_tube * pi).sin().pow(0.7) * (0.5 + 0.42 * radius + 0.11 * rib)
}

pub fn starfish(place: Point) -> F64 {
  var inside = -1.0, knobs = bump(place, point(0.0, 0.06), point(0.1, 0.1))
  for arm in 0..5 {
    // Each arm is described as if it pointed up, and curls a little toward its tip.
    upright = turned(place - point(0.0, 0.06), F64(arm) * tau / 5.0)
    curled = upright + point(0.1 * upright.y * upright.y, 0.0)
    inside = join(inside, rod(curled, point(0.0, -0.15), 0.21, point(0.0, -0.9), 0.06), 0.08)
    for along in [0.25, 0.46, 0.67] { knobs += bump(curled, point(0.0, -along), point(0.06, 0.06)) }
  }

  rounded(inside, 0.26) * (0.78 + 0.24 * knobs)
}
