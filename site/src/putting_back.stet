// The proof that Put back is exact. The page runs none of this.
import ./board { Depth, Side, travel }
import ./cast { Cast }
import ./event { Event }
import ./forces { jolts, pull_at }
import ./hand { Stroke }
import ./holes { Hole }
import ./routines
import ./toy { Toy }

// Whether this is a plate from that side, which leaves a pin at this depth when it's right in.
spec fn is_plate(stroke: Stroke, side: Side, hole: Hole, depth: Depth) -> Bool {
  :plate(heights) = stroke.shape else return false
  stroke.side == side and heights.value[hole] == if side == :back { depth } else { travel - depth }
}

// Whether what the hand has left to do will bring a pin to this depth. `play.put_back` claims it of
// every pin. A plate has done its work once it's being withdrawn.
pub spec fn is_on_course(toy: Toy, hole: Hole, depth: Depth) -> Bool {
  now = toy.board.pins[hole].depth
  is_back_next = toy.queue.size == 1 and is_plate(toy.queue[0], :back, hole, depth)
  held = toy.hand
    else return if is_back_next { now <= depth } else { toy.queue.is_empty() and now == depth }
  is_done = held.phase == :withdrawing
  if is_back_next {
    return is_plate(held.stroke, :front, hole, depth) and (now <= depth or not is_done)
  }

  toy.queue.is_empty()
    and is_plate(held.stroke, :back, hole, depth)
    and if is_done { now == depth } else { now <= depth }
}

// The depth at which Put back leaves a pin. It's none if the pin's friction is overcome in any
// tick, or the events end before Put back does.
pub fn depth_after(take start: Toy, cast: Cast, events: [Event], hole: Hole) -> Depth? {
  claim result is none or result == cast.depths[hole]

  var toy = start
  toy.perform(routines.put_back(cast))
  for event in events {
    invariant is_on_course(toy, hole, cast.depths[hole])

    match event {
      :tick => {
        jolt = jolts(toy.taps)[hole]
        toy.tick()
        if pull_at(toy.tilt).abs() + jolt > toy.board.pins[hole].friction { return none }
      }
      :lean(tilt) => toy.lean(tilt)
      :tap(place, seed) => toy.tap(place, seed)
      :drag(aim) => toy.drag(aim)
      :adjust(size, degrees, turn_by) => toy.adjust(size, degrees, turn_by)
      :let_go => toy.let_go()
    }
  }

  if toy.hand is none and toy.queue.is_empty() { toy.board.pins[hole].depth } else { none }
}
