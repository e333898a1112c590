import random
import ./holes { columns }

// This hole is well away from the edges.
const middle = 30 * columns + 40

fn even_board(friction: Friction) -> Board { Board(List.filled(hole_count, friction)) }

fn spike(side: Side, hole: Hole, reach: Depth) -> Solid {
  Solid { side, reach: List.filled_by(hole_count, other => if other == hole { reach } else { 0 }) }
}

fn slab(side: Side, reach: Depth) -> Solid { Solid { side, reach: List.filled(hole_count, reach) } }

test "a pushed pin drags its six neighbors a little, and nothing else" {
  var board = even_board(300)
  board.press(spike(:back, middle, 80))
  expect board.pins[middle].depth == 80
  expect neighbors(middle).all(hole => board.pins[hole].depth == 8)
  expect board.standing_count() == 7
}

test "a stiff neighbor is dragged less than a loose one" {
  var frictions = List.filled(hole_count, Friction(200))
  frictions[middle + 1] = 1000
  var board = Board(frictions)
  board.press(spike(:back, middle, 100))
  expect (board.pins[middle - 1].depth, board.pins[middle + 1].depth) == (15, 3)
}

test "a pin in a corner drags only the neighbors that it has" {
  var board = even_board(300)
  board.press(spike(:back, 0, 80))
  expect board.pins.filter(pin => pin.depth > 0).map(pin => Int(pin.hole)) == [0, 1, columns]
}

test "the relief stays when the object is taken away" {
  var board = even_board(300)
  board.press(spike(:back, middle, 80))
  relief = board.pins
  board.press(Solid.nothing())
  expect board.pins == relief
}

test "pressing from the front sends pins back, and drags their neighbors back too" {
  var board = even_board(300)
  board.press(slab(:back, 90))
  board.press(spike(:front, middle, 70))
  expect board.pins[middle].depth == 30
  expect board.pins[middle + 1].depth == 84
  expect board.pins[middle + 2].depth == 90
}

test "a pin isn't dragged past its stop" {
  var board = even_board(200)
  board.press(spike(:back, middle, 100))
  board.press(spike(:back, middle + 1, 100))
  expect board.pins[middle].depth == travel
}

fn calm() -> List<Jolt> { List.filled(hole_count, Jolt(0)) }

test "a pull that only equals a pin's friction doesn't release it" {
  var board = even_board(500)
  board.slip(500, calm())
  expect board.standing_count() == 0
  expect (board.loose_count(-500), board.loose_count(-501)) == (0, hole_count)
  board.slip(501, calm())
  expect board.pins.all(pin => pin.depth == 1)
}

test "a pin slips faster when it has more force to spare" {
  var board = even_board(300)
  board.slip(850, calm())
  expect board.pins[middle].depth == 6
}

test "stuck neighbors hold a loose pin back" {
  var frictions = List.filled(hole_count, Friction(1000))
  frictions[middle] = 400
  var board = Board(frictions)
  board.slip(490, calm())
  expect board.standing_count() == 0
  board.slip(491, calm())
  expect board.standing_count() == 1
}

test "a jolt adds to gravity, and an upright board sheds pins toward the back" {
  var board = even_board(500), jolts = calm()
  board.press(slab(:back, 50))
  board.press(Solid.nothing())
  jolts[middle] = 400
  board.slip(0, jolts)
  expect board.pins[middle].depth == 50
  board.slip(200, jolts)
  expect (board.pins[middle].depth, board.pins[middle + 1].depth) == (51, 50)
  jolts[middle] = 820
  board.slip(0, jolts)
  expect board.pins[middle].depth == 48
}

test "falling pins come to rest on an object that's held against either side" {
  var board = even_board(200)
  board.press(spike(:front, middle, 37))
  for _ in 0..15 { board.slip(1000, calm()) }
  expect (board.pins[middle].depth, board.pins[middle + 1].depth) == (63, 100)
  board.press(spike(:back, middle, 41))
  for _ in 0..15 { board.slip(-1000, calm()) }
  expect (board.pins[middle].depth, board.standing_count()) == (41, 1)
}

// The claims say which pins move and which way. This works out how far, from each pin's neighbors.
test "on an uneven board, each pin is dragged and slips as far as its forces say" (
  seed: u32,
  steps: [(Side, Pull); 3],
) {
  var rng = random.new(seed)
  var board = Board(List.filled_by(hole_count, _ => Friction(200 + rng.below(801))))
  for (side, pull) in steps {
    reach =
      List.filled_by(hole_count, _ => Depth(if rng.below(4) == 0 { rng.below(101) } else { 0 }))
    jolts =
      List.filled_by(hole_count, _ => Jolt(if rng.below(2) == 0 { rng.below(2001) } else { 0 }))

    // These are measured from the object's side.
    was = board.pins.map(pin => out_from(side, pin))
    board.press(Solid { side, reach })
    for pin in board.pins {
      pushed = around(pin.hole).sum(other => max(reach[other] - was[other], 0))
      dragged = min(was[pin.hole] + 30 * pushed / pin.friction, 100)
      expect out_from(side, pin)
        == if was[pin.hole] < reach[pin.hole] { reach[pin.hole] } else { dragged }
    }

    pressed = copy board.pins
    board.slip(pull, jolts)
    for pin in pressed {
      stuck = around(pin.hole).count(other => pull.abs() + jolts[other] <= pressed[other].friction)
      spare = pull.abs() + jolts[pin.hole] - pin.friction - 15 * stuck
      slipped = if spare > 0 { 1 + spare / 110 } else { 0 }
      is_away = (pull > 0) == (side == :back)
      wanted = out_from(side, pin) + if is_away { slipped } else { -slipped }
      expect out_from(side, board.pins[pin.hole]) == wanted.clamp(reach[pin.hole], 100)
    }
  }
}

fn out_from(side: Side, pin: Pin) -> Int {
  if side == :back { pin.depth } else { 100 - pin.depth }
}

fn around(hole: Hole) -> List<Hole> { neighbors(hole).filter(other => other != hole) }
