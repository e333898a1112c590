import random
import ./board { travel }
import ./forces { Tilt, jolts, pull_at }
import ./holes { hole_count, hole_near }
import ./things { Thing }
import ./toy { Toy }

fn play_out(edit toy: Toy, strokes: List<Stroke>) {
  toy.perform(strokes)
  while not toy.is_at_rest() { toy.tick() }
}

test "the rolling pin leaves every pin at the stop on the far side" {
  rolling_pin = Frozen.of(Thing.rolling_pin.mould())
  var toy = Toy(3)
  play_out(edit toy, roll(rolling_pin, :back))
  expect toy.board.pins.all(pin => pin.depth == travel)
  play_out(edit toy, roll(rolling_pin, :front))
  expect toy.board.pins.all(pin => pin.depth == 0)
}

test "a horse that heads to the right steps on both sides of its way, from left to right" {
  strokes = trot(Frozen.of(Thing.hoof.mould()), 90.0, :back)
  expect strokes.map(stroke => stroke.aim.x.round_to(1)) == [-37.0, -18.5, 0.0, 18.5, 37.0]
  expect strokes.map(stroke => stroke.aim.y.round_to(1)) == [-8.0, 11.0, -8.0, 11.0, -8.0]
  var toy = Toy(3)
  play_out(edit toy, strokes)
  expect strokes.all(stroke => toy.board.pins[hole_near(stroke.aim)].depth > 50)
}

// Pins that are right out stand beside pins that are right back, which is where they rub most.
fn jagged(seed: u32) -> Cast {
  var rng = random.new(seed)
  depths = List.filled_by(hole_count, _ => Depth((rng.below(200) - 50).clamp(0, travel)))
  Cast.of(depths) else panic("no pin is out")
}

// Its board has a jagged relief, and a hoof is still being dragged over it.
fn busy_toy(seed: u32) -> Toy {
  var toy = Toy(seed)
  play_out(edit toy, put_back(jagged(seed +% 1)))
  toy.grab(print(Frozen.of(Thing.hoof.mould()), point(-20.0, 0.0), 1.0, 0.0, :back))
  toy.drag(point(20.0, 5.0))
  toy.tick()
  toy
}

test "putting a cast back on an upright board takes under four seconds, and is exact" {
  seed = u32(each(1, 2, 3))
  var toy = busy_toy(seed)
  toy.perform(put_back(jagged(seed)))
  for _ in 0..4 * 60 {
    before = toy.board.depths()
    toy.tick()

    // It's done in sight, so no pin jumps.
    expect toy.board.pins.all(pin => (pin.depth - before[pin.hole]).abs() <= 1)
  }

  expect toy.is_at_rest() and toy.board.depths() == jagged(seed).depths
}

test "at 30 degrees back, each pin that has half its weight in friction is put back exactly" {
  cast = jagged(1)
  var toy = Toy(3)
  toy.lean(-30)
  play_out(edit toy, put_back(cast))
  expect toy.tilt == -30 and toy.board.depths() != cast.depths
  for pin in toy.board.pins {
    expect pin.depth <= cast.depths[pin.hole]
    if pin.friction >= 500 { expect pin.depth == cast.depths[pin.hole] }
  }
}

type Tick = Int where 0 <= it < 200

test "however the board is tilted and tapped, a pin that never comes loose is put back exactly" (
  seed: u32,
  tilts: [(Tick, Tilt); 2],
  tapped_at: Tick?,
) {
  set_time_limit(2m)
  cast = jagged(seed)
  var toy = busy_toy(seed)
  toy.perform(put_back(cast))
  var was_loose = List.filled(hole_count, false)
  for tick in 0..4 * 60 {
    for (at, tilt) in tilts {
      if at == tick { toy.lean(tilt) }
    }

    if tapped_at == tick { toy.tap(point(50.0, 0.0), seed) }
    shaking = jolts(toy.taps)
    toy.tick()
    pull = pull_at(toy.tilt).abs()
    for pin in toy.board.pins {
      if pull + shaking[pin.hole] > pin.friction { was_loose[pin.hole] = true }
    }
  }

  for pin in toy.board.pins {
    expect was_loose[pin.hole] or pin.depth == cast.depths[pin.hole]
  }
}

test "a new press completes the plate that's going in, and the other is never pressed" {
  var toy = Toy(3)
  play_out(edit toy, put_back(jagged(1)))
  toy.perform(put_back(jagged(2)))
  for _ in 0..20 { toy.tick() }
  play_out(edit toy, [])
  (old_cast, new_cast) = (jagged(1), jagged(2))
  for hole, depth in toy.board.depths() {
    expect depth == min(old_cast.depths[hole], new_cast.depths[hole])
  }
}
