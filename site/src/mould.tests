import ./helpers { Percent }
import ./holes { hole_near }

// It's 40 pitches square, and rises from nothing at its left edge to full height at its right.
fn ramp() -> Mould { Mould.sampled(40.0, place => (place.x + 1.0) / 2.0) }

const origin = position(hole_near(point(0.0, 0.0)))

fn reach_at(pose: Pose, sunk: Depth, x: F64, y: F64) -> Int {
  ramp().reach(pose, sunk)[hole_near(origin + point(x, y))]
}

test "a mould reaches as far as it's high, and nowhere beyond its edges" {
  pose = Pose { place: origin }
  expect [-22.0, -10.0, 0.0, 10.0, 22.0].map(x => reach_at(pose, 100, x, 0.0)) == [0, 25, 50, 75, 0]
  expect reach_at(pose, 100, 0.0, 19.0) == 50 and reach_at(pose, 100, 0.0, 22.5) == 0
}

test "a mould that's part of the way in only reaches with its high parts" {
  pose = Pose { place: origin }
  expect [-10.0, 0.0, 10.0].map(x => reach_at(pose, 60, x, 0.0)) == [0, 10, 35]
  expect ramp().reach(pose, 0).all(reach => reach == 0)
}

test "a mould can be moved, resized and turned clockwise" {
  expect reach_at(Pose { place: origin + point(10.0, 0.0) }, 100, 0.0, 0.0) == 25
  expect reach_at(Pose { place: origin, size: 2.0 }, 100, 20.0, 0.0) == 75

  // Twelve rows are 10.4 pitches.
  quarter_turn = Pose { place: origin, degrees: 90.0 }
  expect reach_at(quarter_turn, 100, 0.0, 10.4) == 76
    and reach_at(quarter_turn, 100, 0.0, -10.4) == 24
}

type Offset = Int where -60 <= it <= 60
type Degrees = Int where -360 <= it <= 360

// The mould isn't square, as letters' aren't, and it slopes both ways, so a flip would show.
test "a slope's reach is its formula's in every pose, and nothing beyond its edges" (
  x: Offset,
  y: Offset,
  percent: Percent,
  degrees: Degrees,
  sunk: Depth,
) {
  heights = List.filled_by(60 * 20, i => 0.1 + F64(i % 60) / 100.0 + F64(i / 60) / 80.0)
  pose = Pose { place: point(F64(x), F64(y)), size: F64(percent) / 100.0, degrees: F64(degrees) }
  reach = Mould { width: 60, height: 20, heights, span: 30.0 }.reach(pose, sunk)
  (sine, cosine) = (pose.degrees.to_radians().sin(), pose.degrees.to_radians().cos())
  for hole in 0..hole_count {
    // There are two cells to a pitch, and they're counted from the top left.
    offset = (position(hole) - pose.place) * (2.0 / pose.size)
    column = 29.5 + offset.x * cosine + offset.y * sine
    row = 9.5 - offset.x * sine + offset.y * cosine
    if 0.0 <= column <= 59.0 and 0.0 <= row <= 19.0 {
      expect F64(reach[hole]).is_near(max(column + 1.25 * row + F64(sunk - 90), 0.0), 0.501)
    }

    if not (-1.0 < column < 60.0 and -1.0 < row < 20.0) { expect reach[hole] == 0 }
  }
}

type Tenths = Int where -7 <= it <= 7

// Between two of these stops a height changes by at most 2%. A slide can graze the blend between
// four cells without meeting its top, which is at most a quarter of their twist higher.
test "a slide reaches as far as the mould would if it stopped all along the way, and no further" (
  levels: [Depth; 12],
  degrees: Degrees,
  across: Tenths,
  down: Tenths,
) {
  mould = Mould { width: 4, height: 3, heights: levels.map(level => F64(level) / 100.0), span: 3.0 }
  (start, end) = (point(F64(across), F64(down)) / 10.0, Pose { degrees: F64(degrees) })
  stops = List.filled_by(100, i => {
    mould.reach(Pose { ..end, place: start * (F64(i) / 100.0) }, travel)
  })

  twists = List.filled_by(20, i => {
    (x, y) = (i % 5, i / 5)
    (
      mould.cell(x - 1, y - 1) + mould.cell(x, y) - mould.cell(x - 1, y) - mould.cell(x, y - 1)
    ).abs()
  })

  at_start = mould.reach(Pose { ..end, place: start }, travel)
  for hole, reach in mould.reach(end, travel, sliding_from: Pose { ..end, place: start }) {
    if position(hole).length() > 4.0 {
      expect reach == 0
      continue
    }

    furthest = stops.map(stop => stop[hole]).max() else panic("there are stops")
    expect stops[0][hole] <= reach <= furthest + 3
    expect twists.any(twist => F64(furthest - max(at_start[hole], reach)) <= 1.0 + 25.0 * twist)
  }
}

type Twist = Int where -3 <= it <= 3
type Growth = Int where -5 <= it <= 5

// The ridge is a tenth of a pitch thick, and its ends move by up to three pitches.
test "a slide that turns and sizes a thin ridge meets the pins that stops on the way would" (
  degrees: Degrees,
  twist: Twist,
  growth: Growth,
  across: Tenths,
) {
  heights = List.filled_by(600 * 201, i => if i < 600 { 1.0 } else { 0.0 })
  ridge = Mould { width: 600, height: 201, heights, span: 60.0 }
  poses = List.filled_by(201, i => {
    part = F64(i) / 200.0
    Pose {
      place: point(F64(across) / 10.0 * part, 0.0),
      size: 1.0 + F64(growth) / 100.0 * part,
      degrees: F64(degrees) + F64(twist) * part,
    }
  })

  stops = poses.map(pose => ridge.reach(pose, travel))
  for hole, reach in ridge.reach(poses[200], travel, sliding_from: poses[0]) {
    furthest = stops.map(stop => stop[hole]).max() else panic("there are stops")

    // The straight line is at most a fifth of a cell from the true curve.
    expect furthest - 20 <= max(reach, stops[0][hole]) <= furthest + 20
  }
}
