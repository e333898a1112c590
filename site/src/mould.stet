// A mould is the shape of something that can be pressed into the board, kept as a grid of heights.
import ./board { Depth, travel }
import ./holes { hole_count, position }
import ./point { Point, point, turned }

// The heights run row by row. They're 0 where there's nothing, and 1 at the highest point. `span`
// is the mould's width in pitches, at its natural size.
pub data Mould { width: Size, height: Size, heights: List<F64>, span: F64 }
  where heights.size == width * height

// Where a mould is held. Its size is a multiple of the natural one, and it's turned clockwise.
pub data Pose { place: Point = point(0.0, 0.0), size: F64 = 1.0, degrees: F64 = 0.0 }

const cast_width = 100

// Samples a shape that's defined from -1 to 1, both across and down.
pub fn Mould.cast(span: F64, shape: fn(Point) -> F64) -> Mould {
  heights = List.filled_by(cast_width * cast_width, i => {
    cell = point(F64(i % cast_width) + 0.5, F64(i / cast_width) + 0.5)
    shape(cell * (2.0 / F64(cast_width)) - point(1.0, 1.0)).clamp(0.0, 1.0)
  })

  Mould { width: cast_width, height: cast_width, heights, span }
}

// There's nothing beyond the edges of the grid.
pub fn Mould.cell(self, x: Int, y: Int) -> F64 {
  if 0 <= x < @width and 0 <= y < @height { @heights[y * @width + x] } else { 0.0 }
}

// The height at a place that's measured in cells from the middle, blended from the four nearest.
fn Mould.height_at(self, across: F64, down: F64) -> F64 {
  (x, y) = (across + F64(@width - 1) / 2.0, down + F64(@height - 1) / 2.0)
  if not (-1.0 < x < F64(@width) and -1.0 < y < F64(@height)) { return 0.0 }
  (left, top) = (x.floor().to_int_clamped(-1, @width), y.floor().to_int_clamped(-1, @height))
  upper = mix(@cell(left, top), @cell(left + 1, top), x - F64(left))
  lower = mix(@cell(left, top + 1), @cell(left + 1, top + 1), x - F64(left))
  mix(upper, lower, y - F64(top))
}

fn mix(from: F64, to: F64, part: F64) -> F64 { from + (to - from) * part }

// How far the mould reaches along each hole, when its highest point is `sunk` steps past the stop.
pub fn Mould.reach(self, pose: Pose, sunk: Depth) -> List<Depth> {
  // No part goes further in than the hand has pushed it, so one that's right out touches nothing.
  claim result.size == hole_count and every reach in result { reach <= sunk }

  cells_per_pitch = F64(@width) / (@span * pose.size)
  across = turned(point(cells_per_pitch, 0.0), pose.degrees.to_radians())
  List.filled_by(hole_count, hole => {
    offset = position(hole) - pose.place
    height = @height_at(across.dot(offset), across.cross(offset))
    (height * F64(travel) - F64(travel - sunk)).round().to_int_clamped(0, sunk)
  })
}
