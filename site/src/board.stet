// The pins, and the only ways in which they can move. Other files can read a Board but can't write
// to one, so the claims here hold whatever the page does.
import ./holes { Hole, hole_count, neighbors }

// A pin's depth is how far it stands out. It's 0 at the back stop, and `travel` at the front one.
pub const travel = 100
pub type Depth = Int where 0 <= it <= travel

// A depth for each hole.
pub type Depths = List<Depth> where it.size == hole_count

// Forces are in thousandths of a pin's weight.
pub type Friction = Int where 200 <= it <= 1000

// The part of a pin's weight that acts along its hole. It's positive toward the front.
pub type Pull = Int where -1000 <= it <= 1000

// How hard a tap shakes a pin.
pub type Jolt = Int where 0 <= it <= 2000

// The force on a pin for each step that one of its neighbors is pushed.
const rub_per_step = 30

// How much harder a pin is to move for each neighbor that's stuck fast.
const hold_per_neighbor = 15

// A pin that slips goes one step further for each this much force that it has to spare.
const force_per_step = 110

pub data Pin { hole: Hole, friction: Friction, depth: Depth }
pub type Side = back | front

// An object as the pins meet it: the side that it comes from, and how far it reaches along each
// hole, past the stop on that side.
pub data Solid { side: Side, reach: List<Depth> } where reach.size == hole_count

pub fn Solid.nothing() -> Solid {
  Solid { side: :back, reach: List.filled(hole_count, Depth(0)) }
}

// How far a pin would have to slide to be clear of the object. It's negative if there's a gap.
fn Solid.overlap(self, pin: Pin) -> Int {
  match @side {
    :back => @reach[pin.hole] - pin.depth
    :front => @reach[pin.hole] - (travel - pin.depth)
  }
}

// The furthest back and the furthest forward that the object leaves a pin room to go.
fn Solid.room(self, hole: Hole) -> (Int, Int) {
  match @side {
    :back => (@reach[hole], travel)
    :front => (0, travel - @reach[hole])
  }
}

// The depth at which a pin rests on the object.
spec fn surface(solid: Solid, hole: Hole) -> Int {
  if solid.side == :back { solid.reach[hole] } else { travel - solid.reach[hole] }
}

pub spec fn is_inside(pin: Pin, solid: Solid) -> Bool {
  if solid.side == :back {
    pin.depth < surface(solid, pin.hole)
  } else {
    pin.depth > surface(solid, pin.hole)
  }
}

pub spec fn is_free(solid: Solid, hole: Hole, depth: Int) -> Bool {
  if solid.side == :back {
    surface(solid, hole) <= depth <= travel
  } else {
    0 <= depth <= surface(solid, hole)
  }
}

pub type Board { pub readonly pins: List<Pin>, pub readonly pressed: Solid }
  // Every pin stays in its own hole. Depth keeps it at a whole number between its stops.
  claim @pins.size == hole_count
  claim every hole in 0..hole_count { @pins[hole].hole == hole }
  claim every method {
    every pin in old @pins { @pins[pin.hole].friction == pin.friction }
  }
  // No pin is inside the object that's being pressed.
  claim every pin in @pins { not is_inside(pin, @pressed) }

pub fn Board.new(frictions: [Friction]) -> Board {
  require frictions.size == hole_count
  claim every pin in result.pins { pin.depth == 0 and pin.friction == frictions[pin.hole] }

  pins = List.filled_by(hole_count, hole => Pin { hole, friction: frictions[hole], depth: 0 })
  Board { pins, pressed: Solid.nothing() }
}

// Whether an object would meet the pin in this hole, or one of its neighbors.
pub spec fn Board.is_disturbed(self, hole: Hole, solid: Solid) -> Bool {
  is_inside(@pins[hole], solid) or any other in neighbors(hole) { is_inside(@pins[other], solid) }
}

// Whether gravity and taps don't overcome a pin's friction.
pub spec fn is_stuck(pin: Pin, pull: Pull, jolts: [Jolt]) -> Bool {
  require jolts.size == hole_count

  pull.abs() + jolts[pin.hole] <= pin.friction
}

// Whether a pin has room to go downhill, and the force to beat its own friction and the hold of
// each neighbor that's stuck.
pub spec fn is_released(pins: [Pin], hole: Hole, solid: Solid, pull: Pull, jolts: [Jolt]) -> Bool {
  require pins.size == hole_count and jolts.size == hole_count

  pin = pins[hole]
  stuck_count = neighbors(hole).count(other => is_stuck(pins[other], pull, jolts))
  pull.abs() + jolts[hole] > pin.friction + 15 * stuck_count
    and is_free(solid, hole, if pull > 0 { pin.depth + 1 } else { pin.depth - 1 })
}

pub fn Board.depths(self) -> Depths {
  claim every pin in @pins { result[pin.hole] == pin.depth }

  @pins.map(pin => pin.depth)
}

pub fn Board.standing_count(self) -> Int { @pins.count(pin => pin.depth > 0) }

// How many pins have less friction than this pull. Their neighbors may still hold some of them.
pub fn Board.loose_count(self, pull: Pull) -> Int { @pins.count(pin => pin.friction < pull.abs()) }

// Puts an object in place of the one that was being pressed. It pushes the pins that are in its
// way, and they drag their neighbors a little.
pub fn Board.press(edit self, take solid: Solid) {
  claim @pressed == solid
  claim never panics

  // The pins that were in the way copy the shape exactly.
  claim every pin in old @pins {
    if is_inside(pin, solid) { @pins[pin.hole].depth == surface(solid, pin.hole) }
  }

  // No pin moves toward the object.
  claim every pin in old @pins {
    depth = @pins[pin.hole].depth
    if solid.side == :back { depth >= pin.depth } else { depth <= pin.depth }
  }

  // A pin only moves if it was in the way, or one of its neighbors was.
  claim every pin in old @pins {
    @pins[pin.hole] == pin or (old self).is_disturbed(pin.hole, solid)
  }

  // Rubbing never makes a spike: a pin that's dragged goes less far than a neighbor is pushed.
  claim every pin in old @pins {
    moved = (@pins[pin.hole].depth - pin.depth).abs()
    if moved > 0 and not is_inside(pin, solid) {
      any other in neighbors(pin.hole) {
        moved < (surface(solid, other) - (old @pins)[other].depth).abs()
          and is_inside((old @pins)[other], solid)
      }
    }
  }

  pushes = @pins.map(pin => Depth(max(solid.overlap(pin), 0)))
  is_near = near_pushes(pushes)
  for edit pin in @pins {
    if not is_near[pin.hole] { continue }
    steps = if pushes[pin.hole] > 0 { pushes[pin.hole] } else { dragged_steps(pin, pushes) }
    depth = if solid.side == :back { pin.depth + steps } else { pin.depth - steps }

    // A dragged pin may reach its stop.
    pin.depth = depth.clamp(0, travel)
  }

  @pressed = solid
}

// Which pins are pushed, or are next to one that is. It's usually few, and the rest can be skipped.
fn near_pushes(pushes: [Depth]) -> List<Bool> {
  var is_near = List.filled(hole_count, false)
  for hole in 0..hole_count {
    if pushes[hole] == 0 { continue }
    is_near[hole] = true
    for other in neighbors(hole) { is_near[other] = true }
  }

  is_near
}

// A looser pin is dragged further, and a stiff one may not move at all.
fn dragged_steps(pin: Pin, pushes: [Depth]) -> Int {
  var rub = 0
  for other in neighbors(pin.hole) { rub += pushes[other] * rub_per_step }
  rub / pin.friction
}

// Lets the pins slip for one tick, under gravity and a jolt for each hole. They go the way that
// gravity pulls, and a board that's upright sheds them toward the back.
pub fn Board.slip(edit self, pull: Pull, jolts: [Jolt]) {
  require jolts.size == hole_count
  claim @pressed == old @pressed
  claim never panics

  // Only a pin whose friction has been overcome is released.
  claim every pin in old @pins {
    if is_stuck(pin, pull, jolts) { @pins[pin.hole] == pin }
  }

  // No pin slides uphill.
  claim every pin in old @pins {
    depth = @pins[pin.hole].depth
    if pull > 0 { depth >= pin.depth } else { depth <= pin.depth }
  }

  // A pin that's pulled hard enough to beat all six neighbors too does move, if it has room to.
  claim every pin in old @pins {
    next = if pull > 0 { pin.depth + 1 } else { pin.depth - 1 }
    if pull.abs() + jolts[pin.hole] > pin.friction + 90 and is_free(@pressed, pin.hole, next) {
      @pins[pin.hole].depth != pin.depth
    }
  }

  // Between those limits, it's the stuck neighbors that decide.
  claim every pin in old @pins {
    (@pins[pin.hole] != pin) == is_released(old @pins, pin.hole, @pressed, pull, jolts)
  }

  spares = @pins.map(pin => pull.abs() + jolts[pin.hole] - pin.friction)
  pins = @pins.map(pin => {
    steps = slipped_steps(pin.hole, spares)
    (back, front) = @pressed.room(pin.hole)
    depth = if pull > 0 { min(pin.depth + steps, front) } else { max(pin.depth - steps, back) }
    Pin { ..pin, depth }
  })

  @pins = pins
}

// `spares` has the force that's left at each hole once the pin's own friction is taken off.
fn slipped_steps(hole: Hole, spares: [Int]) -> Int {
  if spares[hole] <= 0 { return 0 }
  spare = spares[hole] - hold_per_neighbor * neighbors(hole).count(other => spares[other] <= 0)
  if spare > 0 { 1 + spare / force_per_step } else { 0 }
}
