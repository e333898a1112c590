import random
import ./board { travel }
import ./helpers { Degrees, Percent }
import ./mould { Pose }
import ./point { point, turned }

fn cast_of(depth_at: fn(Point) -> Depth) -> Cast {
  Cast.of(List.filled_by(hole_count, hole => depth_at(position(hole)))) else panic("no pin is out")
}

// The middle of the smallest upright rectangle round the pins that are out.
fn middle_of(cast: Cast) -> Point {
  var low = point(99.0, 99.0), high = point(-99.0, -99.0)
  for hole, depth in cast.depths {
    if depth == 0 { continue }
    low = low.min(position(hole))
    high = high.max(position(hole))
  }

  (low + high) / 2.0
}

type Height = Int where 1 <= it <= travel

// Random depths in the rectangle between two holes, both of which are out.
fn rubble(corners: [Hole; 2], height: Height, seed: u32) -> Cast {
  (one, other) = (position(corners[0]), position(corners[1]))
  var rng = random.new(seed)
  cast_of(place => if place == one or place == other {
    height
  } else if place.max(one.min(other)).min(one.max(other)) == place {
    rng.below(height + 1)
  } else {
    0
  })
}

expect Cast.of(List.filled(hole_count, Depth(0))) is none

test "held by its middle where it was taken, a cast reaches exactly the recorded depths" (
  corners: [Hole; 2],
  height: Height,
  seed: u32,
) {
  cast = rubble(corners, height, seed)
  expect cast.middle() == middle_of(cast)
  expect cast.mould().reach(Pose { place: middle_of(cast) }, travel) == cast.depths
}

test "a cast of the whole board, or of one pin in a corner, does too" {
  last = hole_count - 1
  corners = each([0, last - columns], [0, last], [0, 0], [last, last], [191, 191])
  cast = rubble([Hole(corners[0]), Hole(corners[1])], 77, 5)
  expect cast.mould().reach(Pose { place: middle_of(cast) }, travel) == cast.depths
}

type Offset = Int where -300 <= it <= 300

// It slopes both ways, so a flip would show, and it's 60 high at the most.
fn slope(place: Point) -> F64 { 30.0 + (place.x + 20.0) + 1.5 * (place.y - 10.0) }

test "a cast is blended between its holes, and is sized and turned about its middle" (
  x: Offset,
  y: Offset,
  percent: Percent,
  degrees: Degrees,
) {
  cast = cast_of(place => {
    is_out = (place.x + 20.0).abs() < 15.0 and (place.y - 10.0).abs() < 9.0
    if is_out { slope(place).round().to_int_clamped(0, travel) } else { 0 }
  })

  place = point(F64(x), F64(y)) / 10.0
  pose = Pose { place, size: F64(percent) / 100.0, degrees: F64(degrees) }
  middle = middle_of(cast)
  for hole, reach in cast.mould().reach(pose, travel) {
    offset = turned(position(hole) - place, -pose.degrees.to_radians()) / pose.size
    if offset.x.abs() < 13.5 and offset.y.abs() < 8.0 {
      expect F64(reach).is_near(slope(middle + offset), 1.001)
    }

    if offset.x.abs() > 16.0 or offset.y.abs() > 10.0 { expect reach == 0 }
  }
}

test "a cast of any height touches the pins at once, and rides up by half of it, rounded down" {
  height = each(1, 2, 3, 40, 41, 99, 100)
  mould = cast_of(_ => Depth(height)).mould()
  tops = [0, 11, 50, 100].map(sunk => mould.reach(Pose {}, Depth(sunk)).max() else 0)
  expect tops[0] == 0 and tops[1] > 0 and tops[2] == height - height / 2 and tops[3] == height
}
