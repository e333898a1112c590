// A cut through one row of the board, as SVG paths. The front is at the top, and each pin takes 10
// units across. A pin's head is at `-depth`, and its tail is `pin_length` below that.
import ./board { Board, travel }
import ./holes { Hole, columns }

pub const pin_length = 124

pub data Section { shafts: Text, heads: Text, object: Text }

// The row is the one that this hole is in.
pub fn section_of(board: Board, through: Hole) -> Section {
  first = through - through % columns
  var section = Section { shafts: "", heads: "", object: "" }
  for column in 0..columns {
    (depth, reach) = (board.pins[first + column].depth, board.pressed.reach[first + column])
    x = column * 10 + 5
    section.shafts.add("M{x} {-depth}v{pin_length}")
    section.heads.add("M{x} {-depth}v0")
    if reach == 0 { continue }

    // The object runs from the edge of the drawing to its surface. In front it meets the heads'
    // tops.
    (edge, surface) = match board.pressed.side {
      :back => (pin_length + 20, pin_length - reach)
      :front => (-travel - 25, reach - travel - 5)
    }

    section.object.add("M{x - 5} {edge}V{surface}h10V{edge}z")
  }

  section
}
