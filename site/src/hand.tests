import ./helpers { Percent }
import ./point { point }

// These are in hundredths of a pitch, and cover the frame and the rolling pin's run.
type Coordinate = Int where -8000 <= it <= 8000

fn stroke_between(from: Point, aim: Point, lift: Depth) -> Stroke {
  mould = Frozen.of(Mould { width: 1, height: 1, heights: [1.0], span: 4.0 })
  Stroke { shape: :mould(mould), side: :back, pose: Pose { place: from }, aim, lift }
}

fn last_step(hand: Hand) -> Hand { hand.next_steps().last() else panic("a hand always steps") }

test "a hand goes straight to its aim a pitch at a time, prints there, and comes out" (
  ends: [Coordinate; 4],
  lift: Depth,
  sunk: Depth,
) {
  from = point(F64(ends[0]), F64(ends[1])) / 100.0
  aim = point(F64(ends[2]), F64(ends[3])) / 100.0
  var hand = Hand { stroke: stroke_between(from, aim, lift), phase: :finishing, sunk }
  var has_printed = from == aim and sunk == travel
  for _ in 0..60 {
    if hand.is_clear() { break }
    for step in hand.next_steps() {
      (was, place) = (hand.stroke.pose.place, step.stroke.pose.place)
      expect distance(was, place) <= 1.000001
      expect (distance(was, place) + distance(place, aim)).is_near(distance(was, aim), 0.000001)
      has_printed = has_printed or (place == aim and step.sunk == travel)
      hand = step
    }
  }

  expect has_printed and hand.is_clear()
}

test "an object goes right in within ten ticks, and comes out in three" {
  place = point(3.0, 4.0)
  var hand = Hand { stroke: stroke_between(place, place, 50), phase: :finishing }
  var depths = List<Int>()
  while not hand.is_clear() {
    hand = last_step(hand)
    depths.push(hand.sunk)
  }

  expect depths == [11, 22, 33, 44, 55, 66, 77, 88, 99, 100, 66, 32, 0]
}

test "a dragged object rides up by its lift and no more, and sinks again when it stops" (
  lift: Depth,
) {
  stroke = stroke_between(point(-45.0, 0.0), point(45.0, 0.0), lift)
  var hand = Hand { stroke, phase: :holding, sunk: travel }
  var least: Int = travel
  for _ in 0..40 {
    hand = last_step(hand)
    least = min(least, hand.sunk)
  }

  expect least == travel - lift and hand.sunk == travel
}

type TurnBy = Int where -1000 <= it <= 1000

// The turn that's asked for has come round past 180°, as the page's does.
test "an object is sized and turned in small steps, the way that was asked, and isn't lifted" (
  percent: Percent,
  turn_by: TurnBy,
  phase: Phase,
) {
  if phase == :withdrawing { return }
  (size, degrees) = (F64(percent) / 100.0, F64((turn_by + 180).floor_mod(360) - 180))
  adjustment = Adjustment { size, degrees, degrees_left: i32(turn_by), ticks_left: adjusting_ticks }
  place = point(3.0, 4.0)
  var hand = Hand { stroke: stroke_between(place, place, 50), phase, sunk: travel, adjustment }
  var turned_so_far = 0.0
  for _ in 0..10 {
    for step in hand.next_steps() {
      (was, pose) = (hand.stroke.pose, step.stroke.pose)
      expect step.phase == phase and step.sunk == travel and distance(pose.place, place) < 0.000001
      expect (pose.size - was.size).abs() <= 0.050001
      expect (size - pose.size).abs() <= (size - was.size).abs()
      circles = (pose.degrees - was.degrees) / 360.0
      turn = (circles - circles.round()) * 360.0
      expect turn.abs() <= 3.000001 and turn * F64(turn_by) >= -0.000001
      turned_so_far += turn
      hand = step
    }

    expect (turned_so_far != 0.0, hand.stroke.pose.size != 1.0) == (turn_by != 0, percent != 100)
  }

  expect turned_so_far.is_near(F64(turn_by), 0.000001)
  expect hand.stroke.pose == Pose { place, size, degrees } and hand.adjustment is none
}
