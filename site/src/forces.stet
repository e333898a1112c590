// What acts on the pins besides an object: their friction, gravity and taps.
import random
import extra/perlin
import ./board { Friction, Jolt, Pull }
import ./holes { hole_count, position }
import ./point { Point, distance }

// A tilt is in degrees from upright. It's positive when the top leans toward the player, so that
// the pins fall forward.
pub const max_tilt = 60
pub type Tilt = Int where -max_tilt <= it <= max_tilt

// The sine by its series, which is within a hundred-thousandth at every tilt.
spec fn sine(degrees: Tilt) -> F64 {
  x = F64(degrees) * 3.14159265359 / 180.0
  x * (1.0 - x * x / 6.0 * (1.0 - x * x / 20.0 * (1.0 - x * x / 42.0)))
}

// The prover can't follow `sin`, but it can read a table that's worked out in the build.
const pulls = List.filled_by(2 * max_tilt + 1, i => {
  Pull((1000.0 * F64(i - max_tilt).to_radians().sin()).round().to_int_clamped(-1000, 1000))
})

pub fn pull_at(tilt: Tilt) -> Pull {
  claim (result > 0) == (tilt > 0) and (result < 0) == (tilt < 0)
  claim (F64(result) - 1000.0 * sine(tilt)).abs() <= 0.51

  pulls[tilt + max_tilt]
}

// Each pin's friction is partly its own and partly that of its patch of the board, which is why a
// relief crumbles in clumps. A few pins are too stiff for any tilt, and need a tap.
pub fn frictions(seed: u32) -> List<Friction> {
  patches = perlin.Noise { grid_spacing: 16.0, seed, octaves: 2 }
  var rng = random.new(seed)
  List.filled_by(hole_count, hole => {
    place = position(hole)
    friction = 540.0 + 330.0 * patches.sample(place.x, place.y) + 105.0 * rng.normal()
    friction.to_int_clamped(200, 1000)
  })
}

// A tap sends a ring of shaking across the board. Its speed is in pitches a tick.
const ring_speed = 3.5
const ring_width = 18.0
const ring_ticks = 44

pub data Tap { place: Point, seed: u32, age: Size = 0 }

pub fn Tap.aged(self) -> Tap { Tap { ..self, age: @age + 1 } }
pub fn Tap.is_spent(self) -> Bool { @age >= ring_ticks }

// How hard the ring is shaking a place now. It's weaker further from where the board was tapped.
pub fn Tap.strength_at(self, place: Point) -> F64 {
  away = distance(@place, place)
  behind_front = F64(@age) * ring_speed - away
  if 0.0 <= behind_front < ring_width { 600.0 + 750.0 / (1.0 + away / 30.0) } else { 0.0 }
}

// Every tap rattles some patches harder than others, and never the same ones.
pub fn jolts(taps: [Tap]) -> List<Jolt> {
  // A pin is only shaken while a tap's ring is passing it.
  claim result.size == hole_count
  claim every hole in 0..hole_count {
    result[hole] == 0 or any tap in taps { tap.strength_at(position(hole)) != 0.0 }
  }

  var all = List.filled(hole_count, Jolt(0))
  for tap in taps {
    rattle = perlin.Noise { grid_spacing: 7.0, seed: tap.seed }
    for hole in 0..hole_count {
      place = position(hole)
      strength = tap.strength_at(place)
      if strength == 0.0 { continue }
      jolt = strength * (1.0 + 0.45 * rattle.sample(place.x, place.y))
      all[hole] = max(all[hole], jolt.to_int_clamped(0, 2000))
    }
  }

  all
}
