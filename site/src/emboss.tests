import ./hand { Stroke }
import ./holes { position }
import ./mould { Pose }
import ./point { Point, point }
import ./toy { Toy }

test "ink rises from its edge to its middle, evenly on every side" {
  block = List.filled_by(81, cell => 1 <= cell % 9 <= 7 and 1 <= cell / 9 <= 7)
  mould = emboss(block, 9, 9) else panic("the block has ink")
  expected = [0.0, 0.8, 0.98, 1.0, 1.0, 1.0, 0.98, 0.8, 0.0]
  for i, height in expected {
    expect mould.cell(i, 4).is_near(height, 0.001) and mould.cell(4, i).is_near(height, 0.001)
  }
}

test "wide text and tall text are shrunk to fit the board, and a small mark stays small" {
  expect emboss(List.filled(512, true), 256, 2)?.span == 88.0
  expect emboss(List.filled(1024, true), 8, 128)?.span == 3.25
  expect emboss(List.filled(100, true), 10, 10)?.span == 8.0
}

test "no ink makes no mould" { expect emboss(List.filled(4, false), 2, 2) is none }

fn wake_of(mould: Mould, from: Point, to: Point) -> List<Int> {
  var toy = Toy(7)
  stroke = Stroke {
    shape: :mould(Frozen.of(mould)),
    side: :back,
    pose: Pose { place: from },
    aim: from,
  }

  toy.grab(Stroke { ..stroke, lift: 50 })
  for _ in 0..10 { toy.tick() }
  toy.drag(to)
  toy.perform([])
  toy.board.pins.map(pin => Int(pin.depth))
}

// Parts of ♢ and ♡ are inked like this.
test "a slanting line of ink whose cells only meet at their corners leaves an unbroken wake" {
  mould =
    emboss(List.filled_by(900, cell => cell % 30 == cell / 30), 30, 30) else panic("it has ink")
  for hole, depth in wake_of(mould, point(-20.0, 20.0), point(20.0, -20.0)) {
    if position(hole).length() < 14.0 { expect depth >= 30 }
  }
}

type Slope = Int where -1 <= it <= 1
type Slant = Int where -40 <= it <= 40

test "any unbroken line of ink pushes every pin that passes between its ends" (
  slopes: [Slope; 15],
  slant: Slant,
) {
  var rows: List<Int> = [15]
  for i, slope in slopes { rows.push(rows[i] + slope) }
  inked = List.filled_by(16 * 31, cell => rows[cell % 16] == cell / 16)
  mould = emboss(inked, 16, 31) else panic("it has ink")

  // A cell is 0.8 pitches wide.
  (left_end, right_end) = (point(-6.0, 0.0), point(6.0, 0.8 * F64(rows[15] - 15)))
  motion = point(F64(slant), 40.0)
  for hole, depth in wake_of(mould, -motion, motion) {
    place = position(hole)
    is_between = motion.cross(place - left_end) * motion.cross(place - right_end) < 0.0
    if is_between and place.y.abs() < 27.0 { expect depth >= 30 }
  }
}
