import ./board { Depth }
import ./holes { hole_count }

// Only the last pin is out, so two of these differ as little as they can.
fn relief(depth: Depth) -> Depths {
  List.filled_by(hole_count, hole => if hole == hole_count - 1 { depth } else { Depth(0) })
}

fn last_depths(shelf: Shelf) -> List<Int> {
  shelf.casts.map(it => if it is some(cast) { Int(cast.depths[hole_count - 1]) } else { 0 })
}

fn shelf_of(depths: [Depth]) -> Shelf {
  var shelf = Shelf()
  for depth in depths { _ = shelf.add(relief(depth)) }
  shelf
}

test "a cast goes in the lowest empty place, and the others keep theirs" {
  var shelf = shelf_of([1, 2, 3, 4, 5])
  shelf.empty(3)
  shelf.empty(1)
  expect last_depths(shelf) == [1, 0, 3, 0, 5, 0]
  expect name_of(shelf.add(relief(4))) == "Cast 2"
  expect last_depths(shelf) == [1, 4, 3, 0, 5, 0]
}

test "a cast is refused for the first reason that applies" {
  var shelf = shelf_of([1, 2, 3, 4, 5, 6])
  expect shelf.add(relief(0)) fails Refusal.no_pin_out
  expect shelf.add(relief(6)) fails Refusal.already_taken(5)
  expect shelf.add(relief(7)) fails Refusal.full
  expect last_depths(shelf) == [1, 2, 3, 4, 5, 6]
}
