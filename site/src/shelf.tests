import ./board { Depth }
import ./holes { hole_count }

// Only the last pin is out, so two of these differ as little as they can.
fn relief(depth: Depth) -> Depths {
  List.filled_by(hole_count, hole => if hole == hole_count - 1 { depth } else { Depth(0) })
}

fn last_depths(shelf: Shelf) -> List<Int> {
  shelf.casts.map(it => if it is some(cast) { Int(cast.depths[hole_count - 1]) } else { 0 })
}

// The casts are of the depths 1, 2, 3 and so on.
fn shelf_of(places: [Place]) -> Shelf {
  Shelf.of(List.filled_by(places.size, i => {
    Placed { cast: Cast.of(relief(Depth(i + 1))) else panic("a pin is out"), place: places[i] }
  }))
}

test "a cast is given the lowest empty place" {
  shelf = shelf_of([4, 0, 2])
  expect last_depths(shelf) == [2, 0, 3, 0, 1, 0]
  placed = shelf.admit(relief(4))
  expect name_of(placed.place) == "Cast 2" and placed.cast.depths == relief(4)
}

test "a cast is refused for the first reason that applies" {
  shelf = shelf_of([0, 1, 2, 3, 4, 5])
  expect shelf.admit(relief(0)) fails Refusal.no_pin_out
  expect shelf.admit(relief(6)) fails Refusal.already_taken(5)
  expect shelf.admit(relief(7)) fails Refusal.full
}

test "of two casts that were given one place, the later moves, and displaces no other" {
  expect last_depths(shelf_of([0, 0, 1])) == [1, 3, 2, 0, 0, 0]
  expect last_depths(shelf_of([5, 5, 0, 1, 2, 3, 4])) == [3, 4, 5, 6, 7, 1]
}
