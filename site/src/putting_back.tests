import ./holes { hole_count }

// The claim would be true of a Put back that never ended.
test "a stuck pin has its depth once Put back is over, and a loose one has none" {
  cast = Cast.of(List.filled(hole_count, Depth(40))) else panic("no pin is out")
  toy = Toy(3)
  stiffest = toy.board.pins.max_by(pin => pin.friction) else panic("there are pins")
  loosest = toy.board.pins.min_by(pin => pin.friction) else panic("there are pins")
  events = List.filled_by(240, i => if i == 150 { Event.lean(-30) } else { Event.tick })
  expect depth_after(toy, cast, events, stiffest.hole) == 40
  expect depth_after(toy, cast, events[..200], stiffest.hole) is none
  expect depth_after(toy, cast, events, loosest.hole) is none
}
