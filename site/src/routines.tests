import ./board { travel }
import ./holes { hole_near }
import ./things { Thing }
import ./toy { Toy }

fn play_out(edit toy: Toy, strokes: List<Stroke>) {
  toy.perform(strokes)
  while not toy.is_at_rest() { toy.tick() }
}

test "the rolling pin leaves every pin at the stop on the far side" {
  rolling_pin = Frozen.of(Thing.rolling_pin.mould())
  var toy = Toy(3)
  play_out(edit toy, roll(rolling_pin, :back))
  expect toy.board.pins.all(pin => pin.depth == travel)
  play_out(edit toy, roll(rolling_pin, :front))
  expect toy.board.pins.all(pin => pin.depth == 0)
}

test "a horse that heads to the right steps on both sides of its way, from left to right" {
  strokes = trot(Frozen.of(Thing.hoof.mould()), 90.0, :back)
  expect strokes.map(stroke => stroke.aim.x.round_to(1)) == [-37.0, -18.5, 0.0, 18.5, 37.0]
  expect strokes.map(stroke => stroke.aim.y.round_to(1)) == [-8.0, 11.0, -8.0, 11.0, -8.0]
  var toy = Toy(3)
  play_out(edit toy, strokes)
  expect strokes.all(stroke => toy.board.pins[hole_near(stroke.aim)].depth > 50)
}
