// A cast is a record of every pin's depth, and an object that can be pressed back in.
import ./board { Depth, Depths }
import ./holes { Hole, columns, hole_count, position, row_spacing }
import ./mould { Mould }
import ./point { Point, point }

// It has no method that edits it, and other files can't write to it.
pub type Cast { pub readonly depths: Depths }
  claim any depth in @depths { depth > 0 }

// It's none if no pin is out.
pub fn Cast.of(take depths: Depths) -> Cast? {
  claim (result is none) == (every depth in depths { depth == 0 })
  claim if result is some(cast) { cast.depths == depths }

  if depths.any(depth => depth > 0) { Cast { depths } } else { none }
}

// How many half pitches a hole is from the first column.
fn half_column(hole: Hole) -> Int { 2 * (hole % columns) + hole / columns % 2 }

// The holes of the pins that are furthest out to each side.
data Bounds { left: Hole, right: Hole, top: Hole, bottom: Hole }

fn Cast.bounds(self) -> Bounds {
  out = List.filled_by(hole_count, hole => Hole(hole)).filter(hole => @depths[hole] > 0)
  Bounds {
    left: out.min_by(half_column) else panic("a pin is out"),
    right: out.max_by(half_column) else panic("a pin is out"),
    top: out[0],
    bottom: out[out.size - 1],
  }
}

// Where on the board the middle of the relief was.
pub fn Cast.middle(self) -> Point {
  bounds = @bounds()
  across = position(bounds.left).x + position(bounds.right).x
  point(across, position(bounds.top).y + position(bounds.bottom).y) / 2.0
}

// There's nothing beyond the edges of the board.
fn Cast.depth_at(self, column: Int, row: Int) -> Depth {
  if 0 <= column < columns { @depths[row * columns + column] } else { 0 }
}

// The cells are half a pitch wide and a row high, so that each hole has one exactly on it, and the
// rest are halfway between two. The grid is centered on the pins that were out.
pub fn Cast.mould(self) -> Mould {
  bounds = @bounds()
  (left, top) = (half_column(bounds.left) - 1, bounds.top / columns)
  (width, height) = (half_column(bounds.right) + 2 - left, bounds.bottom / columns + 1 - top)
  rise = @depths.max() else panic("there are pins")
  heights = List.filled_by(width * height, cell => {
    row = top + cell / width
    halves = left + cell % width - row % 2
    both = Int(@depth_at(halves.floor_div(2), row)) + @depth_at(halves.ceil_div(2), row)
    F64(both) / 2.0 / F64(rise)
  })

  Mould { width, height, heights, span: F64(width) / 2.0, rise, cell_aspect: 0.5 / row_spacing }
}
