import ./board { Depth, Side, travel }
import ./helpers { Degrees, Percent }
import ./holes { hole_near, position }
import ./mould { Mould, Pose }
import ./point { distance, point, turned }

// A flat disk, which is 12 pitches across.
fn puck(place: Point, side: Side = :back) -> Stroke {
  mould = Mould.sampled(15.0, at => if at.length() < 0.8 { 1.0 } else { 0.0 })
  Stroke { shape: :mould(Frozen.of(mould)), side, pose: Pose { place }, aim: place }
}

fn slab() -> Stroke {
  Stroke { ..puck(point(0.0, 0.0)), pose: Pose { size: 12.0 } }
}

fn run(edit toy: Toy, ticks: Int) {
  for _ in 0..ticks { toy.tick() }
}

fn settle(edit toy: Toy) {
  while not toy.is_at_rest() { toy.tick() }
}

fn depth_at(toy: Toy, x: F64, y: F64) -> Int { toy.board.pins[hole_near(point(x, y))].depth }

fn full_board() -> Toy {
  var toy = Toy(7)
  toy.perform([slab()])
  settle(edit toy)
  toy
}

test "a press that's let go at once still leaves a whole print" {
  var toy = Toy(7)
  toy.grab(puck(point(10.0, 5.0)))
  toy.let_go()
  settle(edit toy)
  for pin in toy.board.pins {
    away = distance(position(pin.hole), point(10.0, 5.0))
    if away < 5.8 { expect pin.depth == travel }
    if away > 7.3 { expect pin.depth == 0 }
  }

  expect toy.board.pressed.reach.all(reach => reach == 0)
}

test "a second press finishes the first" {
  var toy = Toy(7)
  toy.grab(puck(point(-20.0, 0.0)))
  toy.grab(puck(point(20.0, 0.0)))
  expect depth_at(toy, -20.0, 0.0) == travel and depth_at(toy, 0.0, 0.0) == 0
}

test "a fast drag leaves an unbroken wake, which is lower than the prints at its ends" {
  var toy = Toy(7)
  toy.grab(Stroke {
    ..puck(point(-40.0, 0.0)),
    pose: Pose { place: point(-40.0, 0.0), size: 0.2 },
    lift: 45,
  })

  run(edit toy, 12)
  toy.drag(point(40.0, 0.0))
  toy.let_go()
  settle(edit toy)
  expect depth_at(toy, -40.0, 0.0) == travel and depth_at(toy, 40.0, 0.0) == travel
  for x in -10..35 { expect 55 <= depth_at(toy, F64(x), 0.0) < 80 }
  expect depth_at(toy, 0.0, 4.0) == 0
}

test "a tilt of 30 degrees drops the pins that are loose at half their weight, and no others" {
  var toy = full_board()
  toy.lean(-30)
  settle(edit toy)
  for pin in toy.board.pins {
    if pin.friction >= 500 { expect pin.depth == travel }
    if pin.friction < 410 { expect pin.depth == 0 }
  }
}

test "an object that's held keeps its pins out while the rest fall" {
  var toy = full_board()
  toy.grab(puck(point(0.0, 0.0)))
  run(edit toy, 12)
  toy.lean(-60)
  run(edit toy, 150)
  expect toy.board.pins.all(pin => position(pin.hole).length() > 5.8 or pin.depth == travel)
  expect toy.board.standing_count() < 900
  toy.let_go()
  settle(edit toy)
  expect toy.board.pins.count(pin => position(pin.hole).length() < 5.8 and pin.depth > 0) < 40
}

test "an object that's been taken away holds no pin, even if its mould is too high" {
  tall = Mould { width: 2, height: 2, heights: [1.5, 1.5, 1.5, 1.5], span: 15.0 }
  var toy = Toy(7)
  toy.perform([Stroke { ..slab(), shape: :mould(Frozen.of(tall)) }])
  toy.lean(-60)
  settle(edit toy)
  expect toy.board.pins.all(pin => pin.friction >= 776 or pin.depth == 0)
}

test "pins fall when an object is taken away by a routine that has no strokes" {
  var toy = full_board()
  toy.grab(slab())
  toy.lean(-60)
  run(edit toy, 40)
  expect toy.moved_count == 0 and toy.board.standing_count() == 7200
  toy.perform([])
  settle(edit toy)
  expect toy.board.pins.all(pin => pin.friction >= 776 or pin.depth == 0)
}

test "one tap crumbles a relief unevenly, and more so near the tap" {
  var toy = full_board()
  toy.tap(point(-48.0, 0.0), 1)
  settle(edit toy)
  near = toy.board.pins.filter(pin => position(pin.hole).x < -24.0)
  far = toy.board.pins.filter(pin => position(pin.hole).x > 24.0)
  expect near.sum(pin => travel - pin.depth) > 3 * far.sum(pin => travel - pin.depth) / 2
  expect near.any(pin => pin.depth == travel) and near.any(pin => pin.depth < 65)
}

test "tilting and tapping together clear the whole board" {
  var toy = full_board()
  toy.lean(-60)
  settle(edit toy)
  expect toy.board.standing_count() > 0
  for seed in 0..5 {
    toy.tap(point(0.0, 0.0), u32(seed))
    settle(edit toy)
  }

  expect toy.board.standing_count() == 0
}

type Offset = Int where -55 <= it <= 55
type Ticks = Int where 0 <= it <= 12

type Move =
  | grab(Side, Offset)
  | drag(Offset)
  | resize(Percent)
  | let_go
  | lean(Tilt)
  | tap(Offset)
  | wait(Ticks)

type Moves = List<Move> where it.size <= 10

test "a toy that says it's at rest stays as it is" (moves: Moves) {
  var toy = Toy(7)
  for move in moves {
    match move {
      :grab(side, x) => toy.grab(puck(point(F64(x), 0.0), side: side))
      :drag(x) => toy.drag(point(F64(x), 3.0))
      :resize(percent) => toy.adjust(F64(percent) / 100.0, 0.0, 0)
      :let_go => toy.let_go()
      :lean(tilt) => toy.lean(tilt)
      :tap(x) => toy.tap(point(F64(x), 0.0), 1)
      :wait(ticks) => run(edit toy, ticks)
    }
  }

  toy.let_go()
  settle(edit toy)
  pins = toy.board.pins
  toy.tick()
  expect toy.board.pins == pins
}

// How far a place is from the straight way between two others.
fn distance_from_way(place: Point, from: Point, to: Point) -> F64 {
  if from == to { return distance(place, from) }
  along = (place - from).dot(to - from) / (to - from).length_squared()
  distance(place, from.mix(to, along.clamp(0.0, 1.0)))
}

test "a stroke moves the pins along its way and none further off, even if the next hurries it" (
  ends: [Offset; 4],
  side: Side,
  ticks: Ticks,
) {
  (from, to) = (point(F64(ends[0]), F64(ends[1])), point(F64(ends[2]), F64(ends[3])))
  var toy = if side == :back { Toy(7) } else { full_board() }
  (start, end) = if side == :back { (0, travel) } else { (travel, 0) }
  toy.grab(puck(from, side: side))
  run(edit toy, 10)
  toy.drag(to)
  run(edit toy, ticks)
  toy.grab(puck(point(0.0, 0.0)))
  for pin in toy.board.pins {
    away = distance_from_way(position(pin.hole), from, to)
    if away < 5.7 { expect pin.depth == end }
    if away > 7.3 { expect pin.depth == start }
  }
}

type CellsPerPitch = Int where 1 <= it <= 50

test "a hairline pushes every pin that it crosses, however thin, fast or turned, and no far one" (
  ends: [Offset; 4],
  degrees: Degrees,
  fineness: CellsPerPitch,
  lift: Depth,
  side: Side,
  ticks: Ticks,
) {
  // It's 30 pitches long, and one cell thick.
  heights = List.filled(30 * fineness, 1.0)
  mould = Frozen.of(Mould { width: heights.size, height: 1, heights, span: 30.0 })
  (from, to) = (point(F64(ends[0]), F64(ends[1])), point(F64(ends[2]), F64(ends[3])))
  pose = Pose { place: from, degrees: F64(degrees) }
  var toy = if side == :back { Toy(7) } else { full_board() }
  toy.grab(Stroke { shape: :mould(mould), side, pose, aim: from, lift })
  run(edit toy, 10)
  toy.drag(to)
  run(edit toy, ticks)
  toy.perform([])
  along = turned(point(1.0, 0.0), pose.degrees.to_radians())
  for pin in toy.board.pins {
    pushed = if side == :back { pin.depth } else { travel - pin.depth }

    // How much of the way has gone when the pin is in line, and how far along the line it is then.
    offset = position(pin.hole) - from
    part = along.cross(offset) / along.cross(to - from)
    if 0.0 <= part <= 1.0 and along.dot(offset - (to - from) * part).abs() <= 14.5 {
      expect pushed >= travel - lift
    }

    if distance_from_way(position(pin.hole), from, to) > 16.6 { expect pushed == 0 }
  }
}

// A line that's one cell thick, and runs from 5 to 30 pitches right of where it's held.
fn spoke(fineness: CellsPerPitch, side: Side) -> Stroke {
  heights = List.filled_by(60 * fineness, i => if i >= 35 * fineness { 1.0 } else { 0.0 })
  mould = Frozen.of(Mould { width: heights.size, height: 1, heights, span: 60.0 })
  Stroke { shape: :mould(mould), side, pose: Pose {}, aim: point(0.0, 0.0), lift: 50 }
}

type TurnBy = Int where -400 <= it <= 400

test "a hairline that's turned pushes every pin that it sweeps, and none the other way round" (
  turn_by: TurnBy,
  fineness: CellsPerPitch,
  side: Side,
  ticks: Ticks,
) {
  var toy = if side == :back { Toy(7) } else { full_board() }
  toy.grab(spoke(fineness, side))
  run(edit toy, 10)
  toy.adjust(1.0, F64((turn_by + 180).floor_mod(360) - 180), turn_by)
  run(edit toy, ticks)
  toy.perform([])
  for pin in toy.board.pins {
    pushed = if side == :back { pin.depth } else { travel - pin.depth }
    place = position(pin.hole)

    // How far round the pin is from where the line began, in the direction of the turn.
    angle = place.y.atan2(place.x).to_degrees() * if turn_by < 0 { -1.0 } else { 1.0 }
    round = if angle < 0.0 { angle + 360.0 } else { angle }
    if 5.6 < place.length() < 29.4 and round < F64(turn_by.abs()) { expect pushed == travel }
    if place.length() > 31.6 or place.length() < 3.4 { expect pushed == 0 }
    if place.length() > 12.0 and F64(turn_by.abs()) + 10.0 < round < 350.0 { expect pushed == 0 }
  }
}

test "a hairline that's sized pushes every pin that it sweeps" (fineness: CellsPerPitch) {
  // It lies across, 15 pitches above where it's held.
  heights = List.filled_by(4 * (30 * fineness + 1), i => if i < 4 { 1.0 } else { 0.0 })
  cell_aspect = F64(fineness) * 5.0
  mould = Mould { width: 4, height: 30 * fineness + 1, heights, span: 20.0, cell_aspect }
  var toy = Toy(7)
  toy.grab(Stroke { ..puck(point(0.0, 0.0)), shape: :mould(Frozen.of(mould)) })
  run(edit toy, 10)
  toy.adjust(2.0, 0.0, 0)
  toy.perform([])
  for pin in toy.board.pins {
    place = position(pin.hole)
    if place.x.abs() < 7.0 and -30.0 < place.y < -15.0 { expect pin.depth == travel }
    if place.y > -13.0 { expect pin.depth == 0 }
  }
}

test "the last print is of the size and turn last asked for, however soon it's let go" (
  changes: [(Percent, Degrees, Ticks); 3],
  to: Offset,
) {
  var toy = Toy(7), pose = Pose { place: point(F64(to), 0.0) }, turn = 0
  toy.grab(spoke(1, :back))
  toy.drag(pose.place)
  for (percent, degrees, ticks) in changes {
    run(edit toy, ticks)
    pose = Pose { ..pose, size: F64(percent) / 100.0, degrees: F64(degrees) }
    toy.adjust(pose.size, pose.degrees, degrees - turn)
    turn = degrees
  }

  toy.let_go()
  toy.adjust(0.3, F64(turn + 45), 45)
  var last_print = toy.board.pressed
  while toy.hand?.phase == :finishing {
    last_print = toy.board.pressed
    toy.tick()
  }

  expect last_print.reach == spoke(1, :back).shape.reach(pose, travel)
}
