import ./board { Depth, Friction, Side, Solid }
import ./holes { hole_count }

fn spike(side: Side, reach: Depth) -> Solid {
  Solid {
    side,
    reach: List.filled_by(hole_count, hole => if hole == 3 * columns + 1 { reach } else { 0 }),
  }
}

test "a section shows its own row, with a pin's tail resting on the object behind it" {
  var board = Board(List.filled(hole_count, Friction(600)))
  board.press(spike(:back, 80))
  section = section_of(board, 3 * columns + 50)
  expect section.shafts.starts_with("M5 -4v124M15 -80v124M25 -4v124M35 0v124")
  expect section.heads.starts_with("M5 -4v0M15 -80v0") and section.heads.ends_with("M955 0v0")
  expect section.object == "M10 144V44h10V144z"
  expect section_of(board, 4 * columns).object == ""
}

test "an object in front rests on a pin's head" {
  var board = Board(List.filled(hole_count, Friction(600)))
  board.press(spike(:back, 80))
  board.press(spike(:front, 70))
  section = section_of(board, 3 * columns)
  expect section.heads.contains("M15 -30v0") and section.object == "M10 -125V-35h10V-125z"
}
