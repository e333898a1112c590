// The board on its stand, and all that's being done to it. Time passes in ticks, 60 to a second.
import ./board { Board, Jolt, Pin, Side, is_free, is_inside, is_released, is_stuck }
import ./forces { Tap, Tilt, pull_at }
import ./hand { Adjustment, Hand, Stroke, adjusting_ticks }
import ./holes { Hole, hole_count }
import ./point { Point }

const no_jolts = List.filled(hole_count, Jolt(0))

pub type Toy {
  pub readonly board: Board,
  pub readonly hand: Hand? = none,
  pub readonly tilt: Tilt = 0,
  pub readonly wanted_tilt: Tilt = 0,
  pub readonly taps: List<Tap> = [],
  // Strokes that are waiting for the hand to be free.
  pub readonly queue: List<Stroke> = [],
  // How many pins moved in the last tick.
  pub readonly moved_count: Int = 0,
  // Whether the last tick left every pin where it was, and no object has been in since.
  is_settled: Bool = true,
}
  // The object that the board keeps its pins out of is the one in the hand, where it is now.
  claim if @hand is some(held) { @board.pressed == held.solid() }
  // It only slides within a tick, so it holds no pin that it has gone past.
  claim every pub method {
    if old @hand?.sliding_from is none { @hand?.sliding_from is none }
  }
  // An object that has been taken away holds no pin.
  claim if @hand is none {
    every reach in @board.pressed.reach { reach == 0 }
  }
  // The page stops its clock at rest, which must never leave a pin hanging that ought to fall.
  claim if @is_settled {
    every pin in @board.pins {
      not is_released(@board.pins, pin.hole, @board.pressed, pull_at(@tilt), no_jolts)
    }
  }
  // Nothing swaps in a board that has other pins.
  claim every method {
    every pin in old @board.pins { @board.pins[pin.hole].friction == pin.friction }
  }
  // Nothing but a new press moves a pin, and nothing swings the board, until a tick.
  claim every pub method except [tick, grab, perform] { @board.pins == old @board.pins }
  claim every pub method except [tick] { @tilt == old @tilt }
  // The board is never tilted or shaken unless the player has asked for it.
  claim every method except [lean] { @wanted_tilt == old @wanted_tilt }
  claim every method except [tap, tick] { identical(@taps, old @taps) }
  // A new press completes the stroke before it, which can only push pins away from its own side.
  claim every pub method except [tick] {
    every pin in old @board.pins { is_only_pushed(pin, @board.pins[pin.hole], old @hand) }
  }

// Whether a pin has stayed, or gone away from the hand's side. An empty hand pushes nothing.
spec fn is_only_pushed(before: Pin, after: Pin, hand: Hand?) -> Bool {
  held = hand else return after == before
  if held.stroke.side == :back { after.depth >= before.depth } else { after.depth <= before.depth }
}

// Whether a pin has come out no further than a plate that's behind it is high, as it might if its
// neighbors dragged it. It says nothing of any other object.
spec fn is_within_plate(before: Pin, after: Pin, hand: Hand?) -> Bool {
  held = hand else return true
  :plate(heights) = held.stroke.shape else return true
  held.stroke.side == :front or after.depth <= max(before.depth, heights.value[before.hole])
}

// Whether all that has moved a pin since `before` is the object that was in its hand.
pub spec fn Toy.is_only_pushed_since(self, before: Toy) -> Bool {
  every pin in before.board.pins { is_only_pushed(pin, @board.pins[pin.hole], before.hand) }
}

// Whether the object in the hand, and each that's waiting, comes from this side.
pub spec fn Toy.presses_from(self, side: Side) -> Bool {
  @hand?.stroke.side == side and every stroke in @queue { stroke.side == side }
}

pub fn Toy.new(seed: u32) -> Toy {
  claim result.is_at_rest() and result.tilt == 0
  claim every pin in result.board.pins { pin.depth == 0 }

  Toy { board: Board(forces.frictions(seed)) }
}

// Whether another tick would change nothing.
pub fn Toy.is_at_rest(self) -> Bool {
  // The clock never stops on a press, a tap or a swing that's under way.
  claim if result { @hand is none and @queue.is_empty() and @taps.is_empty() }
  claim if result { @tilt == @wanted_tilt }

  @hand is none and @queue.is_empty() and @taps.is_empty() and @tilt == @wanted_tilt and @is_settled
}

// Starts to press an object, which stays in until `let_go`.
pub fn Toy.grab(edit self, take stroke: Stroke) {
  claim identical(@hand, some(Hand { stroke, phase: :holding, sunk: 0 })) and @queue.is_empty()

  @hurry()
  @move_to(Hand { stroke, phase: :holding })
}

pub fn Toy.drag(edit self, aim: Point) {
  claim if old @hand is some(held) and held.phase == :holding {
    identical(@hand, some(Hand { ..held, stroke: Stroke { ..held.stroke, aim } }))
  } else {
    identical(self, old self)
  }

  if @hand is some(held) and held.phase == :holding {
    @move_to(Hand { ..held, stroke: Stroke { ..held.stroke, aim } })
  }
}

// Has the object that's being held come to this size and turn. `turn_by` is how many degrees
// clockwise that turn is from the one that was last asked for.
pub fn Toy.adjust(edit self, size: F64, degrees: F64, turn_by: Int) {
  claim if old @hand is some(held) and held.phase == :holding {
    @hand is some(now)
      and identical(now, Hand { ..held, adjustment: now.adjustment })
      and identical(now.goal(), (size, degrees))
      and now.degrees_left() == held.degrees_left() + turn_by
  } else {
    identical(self, old self)
  }

  if @hand is some(held) and held.phase == :holding {
    degrees_left = i32(held.degrees_left() + turn_by)
    adjustment = Adjustment { size, degrees, degrees_left, ticks_left: adjusting_ticks }
    @move_to(Hand { ..held, adjustment })
  }
}

pub fn Toy.let_go(edit self) {
  claim if old @hand is some(held) and held.phase == :holding {
    identical(@hand, some(Hand { ..held, phase: :finishing }))
  } else {
    identical(self, old self)
  }

  if @hand is some(held) and held.phase == :holding { @move_to(Hand { ..held, phase: :finishing }) }
}

// Has the hand make these strokes by itself, one after another.
pub fn Toy.perform(edit self, take strokes: List<Stroke>) {
  claim if strokes.first() is some(stroke) {
    identical(@hand, some(Hand { stroke, phase: :finishing, sunk: 0 }))
      and identical(@queue[..], strokes[1..])
  } else {
    @hand is none and @queue.is_empty()
  }

  @hurry()
  @queue = strokes
  @start_next_stroke()
}

pub fn Toy.lean(edit self, tilt: Tilt) {
  claim identical(self, Toy { ..old self, wanted_tilt: tilt })

  @wanted_tilt = tilt
}

pub fn Toy.tap(edit self, place: Point, seed: u32) {
  claim identical(@taps, old @taps + [Tap { place, seed, age: 0 }])
  claim identical(self, Toy { ..old self, taps: @taps })

  @taps.push(Tap { place, seed })
}

// The hand that moves in the next tick. If it's free, it takes up the first stroke that's waiting.
spec fn Toy.working_hand(self) -> Hand? {
  if @hand is some(held) { return held }
  Hand { stroke: try @queue.first(), phase: :finishing }
}

// Whether the object meets neither this pin nor a neighbor, anywhere on its way in the next tick.
spec fn passes_by(hand: Hand?, board: Board, hole: Hole) -> Bool {
  held = hand else return true
  every step in held.next_steps() { not board.is_disturbed(hole, step.solid()) }
}

spec fn Toy.is_undisturbed(self, hole: Hole) -> Bool { passes_by(@working_hand(), @board, hole) }

spec fn after_steps(hand: Hand?) -> Hand? {
  last = try hand?.next_steps().last()
  if last.phase == :withdrawing and last.sunk == 0 { none } else { last }
}

// Moves the hand, swings the board, lets the pins slip and ages the taps. Its claims come in that
// order too, after two about the tick as a whole.
pub fn Toy.tick(edit self) {
  spec hand = old @working_hand()
  spec jolts = forces.jolts(old @taps)

  // It ends, and a toy that's at rest loses nothing by not ticking.
  claim terminates
  claim if old @is_at_rest() { @board.pins == old @board.pins and @is_at_rest() }

  // The hand ends at its last step, and it's only emptied once the object is right out.
  claim identical(@hand, after_steps(hand))

  // The hand takes waiting strokes in order, and only when it's free.
  claim if old @hand is none and not old @queue.is_empty() {
    identical(@queue[..], (old @queue)[1..])
  } else {
    identical(@queue, old @queue)
  }

  // The board swings toward the tilt that was asked for, and never past it.
  claim min(old @tilt, @wanted_tilt) <= @tilt <= max(old @tilt, @wanted_tilt)
  claim @tilt == @wanted_tilt or @tilt != old @tilt

  // A stuck pin stays put, unless the object meets it or a neighbor. Even then it's only pushed.
  claim every pin in old @board.pins {
    if is_stuck(pin, pull_at(@tilt), jolts) {
      now = @board.pins[pin.hole]
      if old @is_undisturbed(pin.hole) { now == pin } else { is_only_pushed(pin, now, hand) }
    }
  }

  // A stuck pin isn't dragged past a plate, which goes in too slowly for that.
  claim every pin in old @board.pins {
    if is_stuck(pin, pull_at(@tilt), jolts) { is_within_plate(pin, @board.pins[pin.hole], hand) }
  }

  // A stuck pin keeps the object's whole wake, since the object goes through no pin on its way.
  claim if hand is some(held) {
    every pin in @board.pins {
      if is_stuck(pin, pull_at(@tilt), jolts) {
        every step in held.next_steps() { not is_inside(pin, step.solid()) }
      }
    }
  }

  // A pin that's loose enough to beat all six neighbors is released, if it has room to go.
  claim every pin in old @board.pins {
    next = if @tilt > 0 { pin.depth + 1 } else { pin.depth - 1 }
    is_loose = pull_at(@tilt).abs() + jolts[pin.hole] > pin.friction + 90
    if old @is_undisturbed(pin.hole) and is_loose and is_free(@board.pressed, pin.hole, next) {
      @board.pins[pin.hole].depth != pin.depth
    }
  }

  // For a pin that's between stuck and that loose, it's the stuck neighbors that decide.
  claim every pin in old @board.pins {
    if old @is_undisturbed(pin.hole) {
      (@board.pins[pin.hole] != pin)
        == is_released(old @board.pins, pin.hole, @board.pressed, pull_at(@tilt), jolts)
    }
  }

  // Any pin goes downhill or stays, unless an object that's downhill of it pushes it up.
  claim every pin in old @board.pins {
    depth = @board.pins[pin.hole].depth
    uphill = if @tilt > 0 { Side.back } else { Side.front }
    if old @is_undisturbed(pin.hole) or hand?.stroke.side == uphill {
      if @tilt > 0 { depth >= pin.depth } else { depth <= pin.depth }
    }
  }

  // Every tap goes on, a tick older, until it's spent. No other appears.
  claim every tap in old @taps {
    tap.aged().is_spent() or any now in @taps { identical(now, tap.aged()) }
  }

  claim every now in @taps {
    not now.is_spent() and any tap in old @taps { identical(now, tap.aged()) }
  }

  before = @board.pins.map(pin => pin.depth)
  @start_next_stroke()
  @move_hand()
  @tilt = next_tilt(@tilt, @wanted_tilt)
  @board.slip(pull_at(@tilt), forces.jolts(@taps))
  @taps = @taps.map(tap => tap.aged()).filter(tap => not tap.is_spent())
  @moved_count = @board.pins.count(pin => pin.depth != before[pin.hole])
  @is_settled = @moved_count == 0 and @hand is none
}

fn Toy.start_next_stroke(edit self) {
  claim identical(@hand, old @working_hand())
  claim @board.pins == old @board.pins

  if @hand is none and not @queue.is_empty() {
    stroke = @queue.remove(0)
    @move_to(Hand { stroke, phase: :finishing })
  }
}

// Completes the stroke that's under way at once, and drops any that were waiting.
fn Toy.hurry(edit self) {
  claim @hand is none
  claim every pin in old @board.pins { is_only_pushed(pin, @board.pins[pin.hole], old @hand) }

  @queue.clear()
  @let_go()
  while @hand is not none {
    invariant @hand is none or @hand?.stroke.side == old @hand?.stroke.side
    invariant every pin in old @board.pins { is_only_pushed(pin, @board.pins[pin.hole], old @hand) }

    @move_hand()
  }
}

// Its claims are the object's half of `tick`'s, and `Board.slip` has the other half.
fn Toy.move_hand(edit self) {
  claim never panics
  claim identical(@hand, after_steps(old @hand))
  claim if old @hand is some(held) {
    every pin in @board.pins {
      every step in held.next_steps() { not is_inside(pin, step.solid()) }
    }
  }

  claim if @hand is none { @board.pins == old @board.pins }
  claim @hand is none or @hand?.stroke.side == old @hand?.stroke.side
  claim every pin in old @board.pins { is_only_pushed(pin, @board.pins[pin.hole], old @hand) }
  claim every pin in old @board.pins { is_within_plate(pin, @board.pins[pin.hole], old @hand) }
  claim every pin in old @board.pins {
    if passes_by(old @hand, old @board, pin.hole) { @board.pins[pin.hole] == pin }
  }

  steps = @hand?.next_steps() else return
  for done, step in steps {
    invariant every pin in @board.pins {
      every i in 0..done { not is_inside(pin, steps[i].solid()) }
    }

    invariant @hand is none or @hand?.stroke.side == old @hand?.stroke.side
    invariant every pin in old @board.pins { is_only_pushed(pin, @board.pins[pin.hole], old @hand) }
    invariant every pin in old @board.pins {
      is_within_plate(pin, @board.pins[pin.hole], old @hand)
    }

    invariant every pin in old @board.pins {
      if passes_by(old @hand, old @board, pin.hole) { @board.pins[pin.hole] == pin }
    }

    @move_to(step)
  }
}

fn Toy.move_to(edit self, take next: Hand) {
  @board.press(next.solid())
  @is_settled = false
  @hand = if next.is_clear() { none } else { next }
}

// The board swings quickly at first, and slows to a degree a tick.
fn next_tilt(tilt: Tilt, wanted: Tilt) -> Tilt {
  step = max((wanted - tilt).abs() / 8, 1)
  wanted.clamp(tilt - step, tilt + step)
}
