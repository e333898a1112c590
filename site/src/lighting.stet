// How brightly each pin is lit. A lamp shines low across the board from the top left, so a relief
// has a bright side, a dim side and a shadow.
import vectors { vec3 }
import ./board { Jolt, Pin }
import ./camera { head_height }
import ./forces { Tilt }
import ./holes { Hole, hole_count, neighbors, position, row_spacing }
import ./sculpt { ease }

const toward_lamp = vec3(-0.62, -0.5, 0.6)

// A surface that faces this way throws the lamp into the eye.
const glint_direction = vec3(-0.35, -0.28, 0.894)

// How far the edge of a shadow drops from one pin to the next, in pitches.
const shadow_slope = 0.8

// Slopes are lit as if they were this much steeper, so that fine detail shows.
const steepening = 2.4

// A brightness from 0 to 1 for each hole. A pin that's being jolted flashes.
pub fn brightness(pins: [Pin], tilt: Tilt, jolts: [Jolt]) -> List<F64> {
  heights = pins.map(pin => head_height(pin.depth))
  smooth = blurred(heights)
  surroundings = blurred(blurred(smooth))
  shadows = shadow_heights(heights)
  List.filled_by(hole_count, hole => {
    height = heights[hole]
    lamp = (1.0 - ease(shadows[hole] - height, -0.2, 1.4))
      * (lamplight(smooth, hole) + sheen(hole, tilt))

    // A pin in a hollow gets less light than one on a ridge.
    openness = (1.0 + 0.55 * (height - surroundings[hole])).clamp(0.5, 1.15)

    // No two heads are polished quite alike.
    polish = 0.95 + F64(pins[hole].friction % 11) / 100.0
    lit = (0.09 + 0.03 * height + lamp * (0.42 + 0.085 * height)) * openness * polish
    (lit + F64(jolts[hole]) / 7000.0).clamp(0.0, 1.0)
  })
}

fn blurred(heights: [F64]) -> List<F64> {
  List.filled_by(hole_count, hole => {
    var total = 2.0 * heights[hole]
    for other in neighbors(hole) { total += heights[other] }
    total / 8.0
  })
}

// How high the shadow reaches over each hole. The neighbors to the left and above come earlier, so
// one pass is enough.
fn shadow_heights(heights: [F64]) -> List<F64> {
  var shadows = List.filled(hole_count, 0.0)
  for hole in 0..hole_count {
    around = neighbors(hole)
    (left, up_left) = (around[0], around[2])
    from_left = max(heights[left], shadows[left])
    from_above = max(heights[up_left], shadows[up_left])
    shadows[hole] = 0.4 * from_left + 0.6 * from_above - shadow_slope
  }

  shadows
}

// The light that the slope of the relief catches at a hole.
fn lamplight(heights: [F64], hole: Hole) -> F64 {
  around = neighbors(hole)
  across = (heights[around[1]] - heights[around[0]]) / 2.0
  rise = heights[around[4]] + heights[around[5]] - heights[around[2]] - heights[around[3]]
  facing = vec3(-across, -rise / (4.0 * row_spacing), 1.0 / steepening).normalize_or_zero()
  0.68 * max(facing.dot(toward_lamp), 0.0) + 0.3 * max(facing.dot(glint_direction), 0.0).powi(20)
}

// A window's reflection lies across the heads in a broad band, and slides as the board tilts.
fn sheen(hole: Hole, tilt: Tilt) -> F64 {
  place = position(hole)
  off_band = (0.55 * place.x + place.y + 14.0 + F64(tilt)) / 22.0
  0.2 / (1.0 + off_band * off_band)
}
