// The hand that holds an object against the board. It pushes the object in, drags it after its aim,
// and once it has been let go, finishes the print before it draws the object out.
import ./board { Depth, Depths, Side, Solid, travel }
import ./mould { Mould, Pose }
import ./point { Point, distance }

// How many steps the object goes in, or comes out, in a tick.
const push_speed = 11
const withdraw_speed = 34

// A plate is eased in. Pins that are pushed one step at a time rub too lightly to drag any other.
const plate_speed = 1

// A mould can be held in any pose. A plate covers the board, and has a height for each hole.
pub type Shape = mould(Frozen<Mould>) | plate(Frozen<Depths>)

pub fn Shape.reach(self, pose: Pose, sunk: Depth, sliding_from: Pose? = none) -> List<Depth> {
  match self {
    :mould(mould) => mould.reach(pose, sunk, sliding_from: sliding_from)
    :plate(heights) => heights.value.map(height => Depth(max(height - (travel - sunk), 0)))
  }
}

// How many steps it takes up at the most.
pub fn Shape.rise(self) -> Depth {
  if self is :mould(mould) { mould.rise } else { travel }
}

// One use of an object. While it's dragged it rides up by as much as `lift` hundredths of its rise,
// so that its wake is lower than its print. `top_speed` is in pitches a tick.
pub data Stroke {
  shape: Shape,
  side: Side,
  pose: Pose,
  aim: Point,
  lift: Depth = 0,
  top_speed: F64 = 6.0,
}

pub type Phase = holding | finishing | withdrawing

// While the object is sliding to its pose, it takes up all the room that it passes through.
pub data Hand { stroke: Stroke, phase: Phase, sunk: Depth = 0, sliding_from: Pose? = none }

pub fn Hand.solid(self) -> Solid {
  reach = @stroke.shape.reach(@stroke.pose, @sunk, sliding_from: @sliding_from)
  Solid { side: @stroke.side, reach }
}

pub fn Hand.is_clear(self) -> Bool { @phase == :withdrawing and @sunk == 0 }

// Where the hand goes in the next tick. It slides at most a pitch at a step, so that pins rub their
// neighbors in the order that they're met, and in its last step it stands still.
pub fn Hand.next_steps(self) -> List<Hand> {
  // The object stays in while it's held, and only comes out once it has made a whole print.
  claim not result.is_empty()
  claim every step in result {
    step.phase == @phase
      or (@phase == :finishing and @sunk == travel and step.phase == :withdrawing)
  }

  claim every step in result {
    if step.phase == :withdrawing { step.sunk < max(@sunk, 1) }
  }

  claim every step in result {
    step.phase == result[0].phase and step.sunk == result[0].sunk
  }

  claim if @stroke.shape is :plate(_) {
    every step in result { step.sunk <= @sunk + 1 }
  }

  // It's the same object all the way, from the same side. Only its place and its depth change.
  claim every step in result {
    pose = Pose { ..@stroke.pose, place: step.stroke.pose.place }
    identical(step.stroke, Stroke { ..@stroke, pose })
  }

  // It never jumps: each step slides on from where the object was, or else leaves it there.
  claim every i, step in result {
    before = if i == 0 { self } else { result[i - 1] }
    identical(step.sliding_from else step.stroke.pose, before.stroke.pose)
  }

  claim result[result.size - 1].sliding_from is none

  from = @stroke.pose.place
  to = @next_place()
  way = distance(from, to)
  (phase, sunk) = @next_push(way)
  count = way.ceil().to_int_clamped(low: 0, high: 100)
  var steps = List<Hand>(), stroke = @stroke
  for step in 1..=count {
    sliding_from = stroke.pose
    stroke.pose.place = if step == count { to } else { from.mix(to, F64(step) / F64(count)) }
    steps.push(Hand { stroke, phase, sunk, sliding_from })
  }

  steps.push(Hand { stroke, phase, sunk })
  steps
}

// The hand goes half of the way to its aim, which smooths a pointer that moves in jerks.
fn Hand.next_place(self) -> Point {
  place = @stroke.pose.place
  way = distance(place, @stroke.aim)
  if way < 0.1 { @stroke.aim } else { place.mix(@stroke.aim, min(0.5, @stroke.top_speed / way)) }
}

fn Hand.next_push(self, speed: F64) -> (Phase, Depth) {
  is_printed = @phase == :finishing and speed == 0.0 and @sunk == travel
  if is_printed or @phase == :withdrawing { return (:withdrawing, max(@sunk - withdraw_speed, 0)) }
  wanted = travel - (speed * 160.0).to_int_clamped(0, @stroke.lift)
  most = if @stroke.shape is :plate(_) { plate_speed } else { push_speed }
  (@phase, wanted.clamp(@sunk - withdraw_speed, @sunk + most))
}
