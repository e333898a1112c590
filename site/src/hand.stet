// The hand that holds an object against the board. It pushes the object in, drags it after its aim,
// sizes and turns it, and once it has been let go, finishes the print before it draws it out.
import ./board { Depth, Depths, Side, Solid, travel }
import ./mould { Mould, Pose }
import ./point { Point, distance }

// How many steps the object goes in, or comes out, in a tick.
const push_speed = 11
const withdraw_speed = 34

// A plate is eased in. Pins that are pushed one step at a time rub too lightly to drag any other.
const plate_speed = 1

// An object is sized and turned in this many ticks, however far it has to go.
pub const adjusting_ticks = 10

// The most that an object turns, or grows or shrinks, at a step.
const step_degrees = 3
const step_size = 0.05

// A mould can be held in any pose. A plate covers the board, and has a height for each hole.
pub type Shape = mould(Frozen<Mould>) | plate(Frozen<Depths>)

pub fn Shape.reach(self, pose: Pose, sunk: Depth, sliding_from: Pose? = none) -> List<Depth> {
  match self {
    :mould(mould) => mould.reach(pose, sunk, sliding_from: sliding_from)
    :plate(heights) => heights.value.map(height => Depth(max(height - (travel - sunk), 0)))
  }
}

// How many steps it takes up at the most.
pub fn Shape.rise(self) -> Depth {
  if self is :mould(mould) { mould.rise } else { travel }
}

// One use of an object. While it's dragged it rides up by as much as `lift` hundredths of its rise,
// so that its wake is lower than its print. `top_speed` is in pitches a tick.
pub data Stroke {
  shape: Shape,
  side: Side,
  pose: Pose,
  aim: Point,
  lift: Depth = 0,
  top_speed: F64 = 6.0,
}

pub type Phase = holding | finishing | withdrawing

// The size and turn that an object is on its way to. `degrees_left` is clockwise, and may be more
// than a circle, so it also says which way round to go.
pub data Adjustment { size: F64, degrees: F64, degrees_left: i32, ticks_left: Int }
  where 1 <= ticks_left <= adjusting_ticks

// While the object is sliding to its pose, it takes up all the room that it passes through.
pub data Hand {
  stroke: Stroke,
  phase: Phase,
  sunk: Depth = 0,
  sliding_from: Pose? = none,
  adjustment: Adjustment? = none,
}

pub fn Hand.degrees_left(self) -> Int { @adjustment?.degrees_left else 0 }

pub spec fn Hand.ticks_left(self) -> Int { @adjustment?.ticks_left else 0 }

// The size and turn that the object has, or is on its way to.
pub fn Hand.goal(self) -> (F64, F64) {
  wanted = @adjustment else return (@stroke.pose.size, @stroke.pose.degrees)
  (wanted.size, wanted.degrees)
}

pub fn Hand.solid(self) -> Solid {
  reach = @stroke.shape.reach(@stroke.pose, @sunk, sliding_from: @sliding_from)
  Solid { side: @stroke.side, reach }
}

pub fn Hand.is_clear(self) -> Bool { @phase == :withdrawing and @sunk == 0 }

// Where the hand goes in the next tick. It slides at most a pitch at a step, so that pins rub their
// neighbors in the order that they're met, and in its last step it stands still.
pub fn Hand.next_steps(self) -> List<Hand> {
  // The object stays in while it's held, and only comes out once it has made a whole print.
  claim not result.is_empty()
  claim every step in result {
    step.phase == @phase
      or (@phase == :finishing and @sunk == travel and step.phase == :withdrawing)
  }

  claim every step in result {
    if step.phase == :withdrawing { step.sunk < max(@sunk, 1) }
  }

  claim every step in result {
    step.phase == result[0].phase and step.sunk == result[0].sunk
  }

  claim if @stroke.shape is :plate(_) {
    every step in result { step.sunk <= @sunk + 1 }
  }

  // It's the same object all the way, from the same side. Only its pose and its depth change.
  claim every step in result {
    identical(step.stroke, Stroke { ..@stroke, pose: step.stroke.pose })
  }

  // It keeps its size and turn, unless it has been asked for others.
  claim if @adjustment is none {
    every step in result {
      identical(step.stroke.pose, Pose { ..@stroke.pose, place: step.stroke.pose.place })
    }
  }

  // If it has, each tick brings it nearer, the way round that was asked, and it prints there.
  claim every step in result { identical(step.goal(), @goal()) }
  claim result[result.size - 1].ticks_left() == max(@ticks_left() - 1, 0)
  claim min(@degrees_left() + 1, 0)
    <= result[result.size - 1].degrees_left()
    <= max(@degrees_left() - 1, 0)
  claim if @adjustment is not none {
    every step in result { step.phase == @phase }
  }

  // It never jumps: each step slides on from where the object was, or else leaves it there.
  claim every i, step in result {
    before = if i == 0 { self } else { result[i - 1] }
    identical(step.sliding_from else step.stroke.pose, before.stroke.pose)
  }

  claim result[result.size - 1].sliding_from is none

  from = @stroke.pose
  (to, adjustment) = @next_pose()
  pitches = distance(from.place, to.place)
  turn = @degrees_left() - (adjustment?.degrees_left else 0)
  (phase, sunk) = @next_push(pitches)
  var count = pitches.ceil().to_int_clamped(low: 0, high: 100)
  if @adjustment is not none {
    count = max(count, adjusting_steps(to.size - from.size, turn))
  }

  var steps = List<Hand>(), stroke = @stroke
  for step in 1..=count {
    // The list can't outgrow memory, so other proofs know that this returns.
    invariant steps.size == step - 1 and count <= 1 << 32

    sliding_from = stroke.pose
    part = F64(step) / F64(count)
    stroke.pose.place = from.place.mix(to.place, part)
    if @adjustment is not none {
      stroke.pose.size = from.size + (to.size - from.size) * part
      stroke.pose.degrees = from.degrees + F64(turn) * part
    }

    if step == count { stroke.pose = to }
    steps.push(Hand { stroke, phase, sunk, sliding_from, adjustment: @adjustment })
  }

  steps.push(Hand { stroke, phase, sunk, adjustment })
  steps
}

fn adjusting_steps(growth: F64, turn: Int) -> Int {
  sizing_steps = (growth.abs() / step_size).ceil().to_int_clamped(low: 1, high: 100)
  max(sizing_steps, turn.abs().ceil_div(step_degrees))
}

// The pose after the next tick, and what's then left to adjust. Each tick takes an even share.
fn Hand.next_pose(self) -> (Pose, Adjustment?) {
  pose = Pose { ..@stroke.pose, place: @next_place() }
  wanted = @adjustment else return (pose, none)
  ticks_left = wanted.ticks_left - 1
  if ticks_left == 0 {
    return (Pose { ..pose, size: wanted.size, degrees: wanted.degrees }, none)
  }

  degrees_left = i32(Int(wanted.degrees_left) * ticks_left / wanted.ticks_left)
  size = pose.size + (wanted.size - pose.size) / F64(wanted.ticks_left)
  degrees = wanted.degrees - F64(degrees_left)
  (Pose { ..pose, size, degrees }, Adjustment { ..wanted, degrees_left, ticks_left })
}

// The hand goes half of the way to its aim, which smooths a pointer that moves in jerks.
fn Hand.next_place(self) -> Point {
  place = @stroke.pose.place
  pitches = distance(place, @stroke.aim)
  if pitches < 0.1 { return @stroke.aim }
  place.mix(@stroke.aim, min(0.5, @stroke.top_speed / pitches))
}

fn Hand.next_push(self, speed: F64) -> (Phase, Depth) {
  is_printed = @phase == :finishing and speed == 0.0 and @adjustment is none and @sunk == travel
  if is_printed or @phase == :withdrawing { return (:withdrawing, max(@sunk - withdraw_speed, 0)) }
  wanted = travel - (speed * 160.0).to_int_clamped(0, @stroke.lift)
  most = if @stroke.shape is :plate(_) { plate_speed } else { push_speed }
  (@phase, wanted.clamp(@sunk - withdraw_speed, @sunk + most))
}
