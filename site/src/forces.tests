import ./holes { columns, hole_near }
import ./point { point }

test "gravity's pull is the sine of the tilt" {
  expect [pull_at(-60), pull_at(-30), pull_at(0), pull_at(10), pull_at(45)]
    == [-866, -500, 0, 174, 707]
  for tilt in 1..=max_tilt {
    expect pull_at(tilt) > pull_at(tilt - 1) and pull_at(-tilt) == -pull_at(tilt)
  }
}

test "the steepest tilt frees most of the pins, but not all" {
  stubborn = frictions(each(1, 2, 3)).count(friction => friction >= pull_at(max_tilt))
  expect 20 < stubborn < 500
}

// How much friction differs, in all, between pins that are this many holes apart.
fn difference(all: [Friction], apart: Int) -> Int {
  List.filled_by(hole_count, hole => (all[hole] - all[(hole + apart) % hole_count]).abs()).sum()
}

test "each pin has its own friction, but it's more like its neighbor's than a distant pin's" {
  all = frictions(each(1, 2, 3))
  (near, far) = (difference(all, 1), difference(all, 20 * columns + 30))
  expect near > 80 * hole_count and near < far * 4 / 5
}

test "a tap rattles some patches much harder than others, and the next tap picks other ones" {
  tap = Tap { place: point(0.0, 0.0), seed: each(1, 2, 3), age: 8 }
  (first, next) = (jolts([tap]), jolts([Tap { ..tap, seed: tap.seed + 1 }]))
  ring = List
    .filled_by(hole_count, hole => hole)
    .filter(hole => position(hole).length().is_near(20.0, 0.5))
  expect ring.any(hole => first[hole] < 850) and ring.any(hole => first[hole] > 1250)
  expect ring.count(hole => (first[hole] - next[hole]).abs() > 100) > ring.size / 2
}

test "a tap reaches near pins first, and shakes them harder" {
  (near, far) = (hole_near(point(-40.0, 0.0)), hole_near(point(40.0, 0.0)))
  early = Tap { place: point(-42.0, 0.0), seed: 1, age: 2 }
  late = Tap { ..early, age: 25 }
  expect jolts([early])[near] > 0 and jolts([early])[far] == 0
  expect jolts([late])[near] == 0 and jolts([late])[far] > 0
  expect early.strength_at(position(near)) > 1.5 * late.strength_at(position(far))
}

test "a tap isn't spent until its ring has crossed the whole board" {
  tap = Tap { place: point(-54.0, -38.0), seed: 1, age: ring_ticks }
  expect tap.is_spent() and jolts([tap]).all(jolt => jolt == 0)
  expect any age in 0..ring_ticks { jolts([Tap { ..tap, age }])[hole_count - 1] > 0 }
}

test "a tap lasts for 44 ticks, and its ring stays round the same place" {
  var tap = Tap { place: point(3.0, 4.0), seed: 9 }
  for _ in 0..44 {
    expect not tap.is_spent()
    tap = tap.aged()
  }

  expect tap.is_spent() and (tap.place, tap.seed) == (point(3.0, 4.0), 9)
}

test "two taps at once shake each pin as hard as the harder of them" (x: i8, age: u8) {
  first = Tap { place: point(F64(x), 0.0), seed: 1, age: age % 44 }
  second = Tap { place: point(0.0, 38.0), seed: 2, age: 10 }
  (alone, other, both) = (jolts([first]), jolts([second]), jolts([first, second]))
  expect every hole in 0..hole_count { both[hole] == max(alone[hole], other[hole]) }
}
