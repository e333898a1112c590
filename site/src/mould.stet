// A mould is the shape of something that can be pressed into the board, kept as a grid of heights.
import ./board { Depth, travel }
import ./holes { hole_count, position }
import ./point { Point, point, turned }

// The heights run row by row. They're 0 where there's nothing, and 1 at the highest point. `span`
// is the mould's width in pitches, at its natural size.
pub data Mould {
  width: Size,
  height: Size,
  heights: List<F64>,
  span: F64,
  // How many steps high the highest point is.
  rise: Depth = travel,
  // A cell's size across, divided by its size down.
  cell_aspect: F64 = 1.0,
} where heights.size == width * height

// Where a mould is held. Its size is a multiple of the natural one, and it's turned clockwise.
pub data Pose { place: Point = point(0.0, 0.0), size: F64 = 1.0, degrees: F64 = 0.0 }

// How many cells wide and high a sampled mould is.
const sample_width = 100

// Samples a shape that's defined from -1 to 1, both across and down.
pub fn Mould.sampled(span: F64, shape: fn(Point) -> F64) -> Mould {
  heights = List.filled_by(sample_width * sample_width, i => {
    cell = point(F64(i % sample_width) + 0.5, F64(i / sample_width) + 0.5)
    shape(cell * (2.0 / F64(sample_width)) - point(1.0, 1.0)).clamp(0.0, 1.0)
  })

  Mould { width: sample_width, height: sample_width, heights, span }
}

// There's nothing beyond the edges of the grid.
pub fn Mould.cell(self, x: Int, y: Int) -> F64 {
  if 0 <= x < @width and 0 <= y < @height { @heights[y * @width + x] } else { 0.0 }
}

// The height at a spot that's measured in cells from the first, blended from the four nearest.
fn Mould.height_at(self, x: F64, y: F64) -> F64 {
  if not (-1.0 < x < F64(@width) and -1.0 < y < F64(@height)) { return 0.0 }
  (left, top) = (cell_before(x, @width), cell_before(y, @height))
  upper = mix(@cell(left, top), @cell(left + 1, top), x - F64(left))
  lower = mix(@cell(left, top + 1), @cell(left + 1, top + 1), x - F64(left))
  mix(upper, lower, y - F64(top))
}

// The same shape in the middle of a square grid of square cells, as the drawer's things are. A
// small shape gets a wide margin, since it would look coarse if it filled the grid.
pub fn Mould.squared(self) -> Mould {
  cells_per_pitch = F64(@width) / @span
  span = 6.0 + max(@span, F64(@height) / @cell_aspect / cells_per_pitch)
  Mould.sampled(span, place => {
    spot = @middle() + @to_cells(place * (span / 2.0), point(cells_per_pitch, 0.0))
    @height_at(spot.x, spot.y)
  })
}

fn Mould.middle(self) -> Point { point(F64(@width - 1), F64(@height - 1)) / 2.0 }

fn mix(from: F64, to: F64, part: F64) -> F64 { from + (to - from) * part }

// The greatest height that's met on the straight way from one spot to another. It's measured at the
// end, and in every column and row that the way crosses, so no part is too thin to be found.
fn Mould.peak_between(self, from: Point, to: Point) -> F64 {
  var peak = @height_at(to.x, to.y)
  (low, high) = (from.min(to), from.max(to))
  for column in cell_before(low.x, @width) + 1..=cell_before(high.x, @width) {
    y = mix(from.y, to.y, (F64(column) - from.x) / (to.x - from.x))
    top = cell_before(y, @height)
    peak = max(peak, mix(@cell(column, top), @cell(column, top + 1), y - F64(top)))
  }

  for row in cell_before(low.y, @height) + 1..=cell_before(high.y, @height) {
    x = mix(from.x, to.x, (F64(row) - from.y) / (to.y - from.y))
    left = cell_before(x, @width)
    peak = max(peak, mix(@cell(left, row), @cell(left + 1, row), x - F64(left)))
  }

  peak
}

// The last column or row that isn't past a spot. Far ones are all empty, so a near one stands in.
fn cell_before(at: F64, count: Size) -> Int { at.floor().to_int_clamped(-2, count) }

// How far the mould reaches along each hole, when `sunk` hundredths of its rise are past the stop.
// If it's sliding to its pose, that's the furthest that it reaches on the way. The pose that it's
// leaving isn't measured again. Each hole is taken to cross the mould in a straight line, so a
// slide should turn it by only a few degrees.
pub fn Mould.reach(self, pose: Pose, sunk: Depth, sliding_from: Pose? = none) -> List<Depth> {
  // No part goes further in than the hand has pushed it, so one that's right out touches nothing.
  claim result.size == hole_count and every reach in result { reach <= sunk }

  from = sliding_from else pose
  across = @across(pose)
  shift = @to_cells(pose.place - from.place, @across(from))
  twist = @across(from) - across
  middle = @middle()
  held_back = (travel - sunk) * @rise / travel

  // Most holes are too far from the middle to be met at all.
  edge = middle + point(1.0, 1.0)
  var reaches = List.filled(hole_count, Depth(0))
  for hole in 0..hole_count {
    arm = position(hole) - pose.place
    offset = @to_cells(arm, across)
    motion = shift + @to_cells(arm, twist)
    if offset.x.abs() > edge.x + motion.x.abs() or offset.y.abs() > edge.y + motion.y.abs() {
      continue
    }

    spot = middle + offset
    height = if sliding_from is none {
      @height_at(spot.x, spot.y)
    } else {
      @peak_between(spot + motion, spot)
    }

    reaches[hole] = (height * F64(@rise) - F64(held_back)).round().to_int_clamped(0, sunk)
  }

  reaches
}

// It points along the mould's rows, and its length is the number of cells in a pitch.
fn Mould.across(self, pose: Pose) -> Point {
  turned(point(F64(@width) / (@span * pose.size), 0.0), pose.degrees.to_radians())
}

fn Mould.to_cells(self, offset: Point, across: Point) -> Point {
  point(across.dot(offset), across.cross(offset) * @cell_aspect)
}
