import random
import ./board { Depth }
import ./holes { hole_count }

fn rubble(seed: u32, place: Place) -> Placed {
  var rng = random.new(seed)
  depths = List.filled_by(hole_count, _ => Depth(rng.below(101)))
  Placed { cast: Cast.of(depths) else panic("no pin is out"), place }
}

test "a stored cast reads back as it was, but not under another's key" (seed: u32, place: Place) {
  placed = rubble(seed, place)
  expect read(key_of(placed.cast), text_of(placed)) == placed
  expect read(key_of(rubble(seed +% 1, place).cast), text_of(placed)) is none
}

type Digit = u8 where '0' <= it <= '9'

test "a cast with any digit changed, or its end cut off, is left out" (at: u16, digit: Digit) {
  placed = rubble(1, 2)
  text = text_of(placed)
  cut = Int(at) % text.size
  expect read(key_of(placed.cast), text.first_bytes(cut)) is none
  var bytes = text.into_bytes()
  if bytes[cut] == digit { return }
  bytes[cut] = digit
  expect read(key_of(placed.cast), bytes.utf8_lossy()) is none
}

test "a cast whose place is damaged is left out, so it can't take another's" {
  placed = rubble(1, 2)
  expect read(key_of(placed.cast), text_of(placed).replace(`"place":2`, `"place":1`)) is none
}

// These two digests were worked out by another program.
test "a cast that an earlier visit stored can still be read" {
  cast = Cast.of(List.filled(hole_count, Depth(100))) else panic("no pin is out")
  key = "cast/72d5810f7f972c99bd3a6774eeefdfb3ac762a19d46b926fc221abdcb599a647"
  seal = "065a891519e3f692f9d88f24f627ef45f17c9b30234450784a70f2d933e2e73a"
  text = `{"place":4,"depths":[` + "100,".repeat(hole_count - 1) + `100],"seal":"` + seal + `"}`
  expect read(key, text) == Placed { cast, place: 4 }
}
