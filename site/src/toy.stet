// The board on its stand, and all that's being done to it. Time passes in ticks, 60 to a second.
import ./board { Board, Pin }
import ./forces { Tap, Tilt, pull_at }
import ./hand { Hand, Stroke }
import ./point { Point }

pub type Toy {
  pub readonly board: Board,
  pub readonly hand: Hand? = none,
  pub readonly tilt: Tilt = 0,
  pub readonly wanted_tilt: Tilt = 0,
  pub readonly taps: List<Tap> = [],
  // Strokes that are waiting for the hand to be free.
  queue: List<Stroke> = [],
  // How many pins moved in the last tick.
  pub readonly moved_count: Int = 0,
}
  // The object that the board keeps its pins out of is the one in the hand, where it is now.
  claim if @hand is some(held) { @board.pressed == held.solid() }
  // An object that has been taken away holds no pin.
  claim if @hand is none {
    every reach in @board.pressed.reach { reach == 0 }
  }
  // Nothing swaps in a board that has other pins.
  claim every method {
    every pin in old @board.pins { @board.pins[pin.hole].friction == pin.friction }
  }
  // Leaning, tapping, dragging and letting go move nothing until time passes.
  claim every pub method except [tick, grab, perform] { @board.pins == old @board.pins }
  claim every pub method except [tick] { @tilt == old @tilt }
  // A new press completes the stroke before it, which can only push pins away from its own side.
  claim every pub method except [tick] {
    every pin in old @board.pins { is_only_pushed(pin, @board.pins[pin.hole], old @hand) }
  }

spec fn is_only_pushed(before: Pin, after: Pin, hand: Hand?) -> Bool {
  held = hand else return after == before
  if held.stroke.side == :back { after.depth >= before.depth } else { after.depth <= before.depth }
}

pub fn Toy.new(seed: u32) -> Toy { Toy { board: Board(forces.frictions(seed)) } }

// Whether another tick would change nothing.
pub fn Toy.is_at_rest(self) -> Bool {
  @is_left_alone() and @tilt == @wanted_tilt and @moved_count == 0
}

fn Toy.is_left_alone(self) -> Bool { @hand is none and @queue.is_empty() and @taps.is_empty() }

// Starts to press an object, which stays in until `let_go`.
pub fn Toy.grab(edit self, take stroke: Stroke) {
  @hurry()
  @move_to(Hand { stroke, phase: :holding })
}

pub fn Toy.drag(edit self, aim: Point) {
  if @hand is some(held) and held.phase == :holding {
    @move_to(Hand { ..held, stroke: Stroke { ..held.stroke, aim } })
  }
}

pub fn Toy.let_go(edit self) {
  if @hand is some(held) and held.phase == :holding { @move_to(Hand { ..held, phase: :finishing }) }
}

// Has the hand make these strokes by itself, one after another.
pub fn Toy.perform(edit self, take strokes: List<Stroke>) {
  @hurry()
  @queue = strokes
  @start_next_stroke()
}

pub fn Toy.lean(edit self, tilt: Tilt) { @wanted_tilt = tilt }

pub fn Toy.tap(edit self, place: Point, seed: u32) { @taps.push(Tap { place, seed }) }

pub fn Toy.tick(edit self) {
  // With no object and no tap, a pin only moves if the tilt's pull is more than its friction.
  claim if old @is_left_alone() {
    every pin in old @board.pins {
      if pull_at(@tilt).abs() <= pin.friction { @board.pins[pin.hole] == pin }
    }
  }

  before = @board.pins.map(pin => pin.depth)
  @start_next_stroke()
  @move_hand()
  @tilt = next_tilt(@tilt, @wanted_tilt)
  @board.slip(pull_at(@tilt), forces.jolts(@taps))
  for edit tap in @taps { tap.age += 1 }
  @taps.retain(tap => not tap.is_spent())
  @moved_count = @board.pins.count(pin => pin.depth != before[pin.hole])
}

fn Toy.start_next_stroke(edit self) {
  if @hand is none and not @queue.is_empty() {
    stroke = @queue.remove(0)
    @move_to(Hand { stroke, phase: :finishing })
  }
}

// Completes the stroke that's under way at once, and drops any that were waiting.
fn Toy.hurry(edit self) {
  claim @hand is none
  claim every pin in old @board.pins { is_only_pushed(pin, @board.pins[pin.hole], old @hand) }

  @queue.clear()
  @let_go()
  while @hand is not none {
    invariant @hand is none or @hand?.stroke.side == old @hand?.stroke.side
    invariant every pin in old @board.pins { is_only_pushed(pin, @board.pins[pin.hole], old @hand) }

    @move_hand()
  }
}

fn Toy.move_hand(edit self) {
  claim @hand is none or @hand?.stroke.side == old @hand?.stroke.side
  claim every pin in old @board.pins { is_only_pushed(pin, @board.pins[pin.hole], old @hand) }

  steps = @hand?.next_steps() else return
  for step in steps { @move_to(step) }
}

fn Toy.move_to(edit self, take next: Hand) {
  @board.press(next.solid())
  @hand = if next.is_clear() { none } else { next }
}

// The board swings quickly at first, and slows to a degree a tick.
fn next_tilt(tilt: Tilt, wanted: Tilt) -> Tilt {
  step = max((wanted - tilt).abs() / 8, 1)
  wanted.clamp(tilt - step, tilt + step)
}
