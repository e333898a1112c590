// The holes are drilled in a honeycomb, so every other row is shifted by half a hole. They're
// numbered row by row from the top left. Distances are in pitches: a pitch is the way from one hole
// to the next.
import ./point { Point, point }

pub const columns = 96
pub const rows = 75
pub const hole_count = columns * rows

// The rows of a honeycomb are √3 / 2 pitches apart.
pub const row_spacing = 0.8660254037844386

// How far the outermost holes are from the middle of the board.
pub const half_width = (F64(columns) - 0.5) / 2.0
pub const half_height = F64(rows - 1) * row_spacing / 2.0

pub type Hole = Int where 0 <= it < hole_count

// Where a hole is, measured from the middle of the board.
pub fn position(hole: Hole) -> Point {
  row = hole / columns
  shift = F64(row % 2) / 2.0
  point(F64(hole % columns) + shift - half_width, F64(row) * row_spacing - half_height)
}

// The hole that's closest to a place in the row that's closest to it.
pub fn hole_near(place: Point) -> Hole {
  row = ((place.y + half_height) / row_spacing).round().to_int_clamped(0, rows - 1)
  column = (place.x + half_width - F64(row % 2) / 2.0).round().to_int_clamped(0, columns - 1)
  row * columns + column
}

// Whether two holes are one pitch apart, by Pythagoras. Across, it counts in half pitches.
spec fn are_touching(a: Hole, b: Hole) -> Bool {
  across = (2 * (a % columns) + a / columns % 2 - 2 * (b % columns) - b / columns % 2).abs()
  down = (a / columns - b / columns).abs()
  across * across + 3 * down * down == 4
}

// The six holes around one: left, right, up left, up right, down left and down right. At the edge
// of the board, the hole itself stands in for each one that's missing.
pub fn neighbors(hole: Hole) -> [Hole; 6] {
  claim every other in result { other == hole or are_touching(hole, other) }
  claim every other: Hole {
    if are_touching(hole, other) { result.has(other) }
  }

  (column, row) = (hole % columns, hole / columns)
  left = column + row % 2 - 1
  [
    hole_at(column - 1, row, hole),
    hole_at(column + 1, row, hole),
    hole_at(left, row - 1, hole),
    hole_at(left + 1, row - 1, hole),
    hole_at(left, row + 1, hole),
    hole_at(left + 1, row + 1, hole),
  ]
}

fn hole_at(column: Int, row: Int, otherwise: Hole) -> Hole {
  if 0 <= column < columns and 0 <= row < rows { row * columns + column } else { otherwise }
}
