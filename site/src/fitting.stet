// Shrinks the text that Press letters presses, so that it's all on the pins.
import ./mould { Mould, Pose }
import ./point { Point, point, turned }

// The most room that the text has once it's sized and turned, which is clear of the rim.
const widest_print = 92.0
const tallest_print = 62.0

// Holds letters at the board's middle. They have this size, unless they have to be smaller for the
// rectangle round their ink to fit its room.
pub fn fitted_pose(letters: Mould, size: F64, degrees: F64) -> Pose {
  var fitted = size
  for corner in corners_of(letters) {
    place = turned(corner, degrees.to_radians())

    // This is how much of its room it would need at 100%.
    share = max(2.0 * place.x.abs() / widest_print, 2.0 * place.y.abs() / tallest_print)
    if share * fitted > 1.0 { fitted = 1.0 / share }
  }

  Pose { size: fitted, degrees }
}

// The corners of the rectangle round the ink, in pitches from the mould's middle.
fn corners_of(letters: Mould) -> List<Point> {
  whole = point(F64(letters.width), F64(letters.height))
  var low = whole, high = point(0.0, 0.0)
  for cell, height in letters.heights {
    if height == 0.0 { continue }
    top_left = point(F64(cell % letters.width), F64(cell / letters.width))
    (low, high) = (low.min(top_left), high.max(top_left + point(1.0, 1.0)))
  }

  (from, to) = (low - whole / 2.0, high - whole / 2.0)
  [from, point(to.x, from.y), to, point(from.x, to.y)].map(it => it * (letters.span / whole.x))
}
