// Playing with the keyboard.
import widgets/shortcuts { Command }
import ./casting
import ./choice
import ./play
import ./point { Point, point }

pub type Action =
  | tap
  | tilt_back
  | tilt_forward
  | stand_up
  | swap_side
  | grow
  | shrink
  | turn_left
  | turn_right
  | roll_flat
  | take_cast

pub const commands: List<Command<Action>> = [
  Command { id: :tap, label: "Tap the board", keys: "t" },
  Command { id: :tilt_back, label: "Tilt it back", keys: "w" },
  Command { id: :tilt_forward, label: "Tilt it forward", keys: "s" },
  Command { id: :stand_up, label: "Stand it up", keys: "u" },
  Command { id: :roll_flat, label: "Roll it flat", keys: "shift+r" },
  Command { id: :take_cast, label: "Take a cast", keys: "c" },
  Command { id: :swap_side, label: "Press from the other side", keys: "f" },
  Command { id: :shrink, label: "Make the object smaller", keys: "a" },
  Command { id: :grow, label: "Make it larger", keys: "d" },
  Command { id: :turn_left, label: "Turn it left", keys: "q" },
  Command { id: :turn_right, label: "Turn it right", keys: "e" },
]

var listener = shortcuts.Listener()

// These keys work anywhere but in the text field.
pub fn on_page(event: KeyEvent) {
  pressed = @listener.press(event, commands) else return
  match pressed {
    :tap => if not event.repeat { play.tap_at_marks() }
    :tilt_back => play.lean(play.toy.wanted_tilt - 5)
    :tilt_forward => play.lean(play.toy.wanted_tilt + 5)
    :stand_up => play.lean(0)
    :roll_flat => if not event.repeat { play.roll_from(:front) }
    :take_cast => if not event.repeat { casting.take_cast() }
    :swap_side => if not event.repeat {
      choice.press_from(if choice.side == :back { :front } else { :back })
    }
    :shrink => play.resize(choice.size - 10)
    :grow => play.resize(choice.size + 10)
    :turn_left => play.turn_to(choice.turn - 15)
    :turn_right => play.turn_to(choice.turn + 15)
  }
}

// While the board has the focus, the arrow keys aim, and Space or Enter holds the object in.
pub fn down_on_board(event: KeyEvent) {
  if event.ctrl or event.alt or event.meta { return }

  // The short step is less than a row, so that every pin can be reached.
  step = if event.shift { 0.5 } else { 2.0 }
  match event.key {
    "ArrowLeft" => nudge(point(-step, 0.0))
    "ArrowRight" => nudge(point(step, 0.0))
    "ArrowUp" => nudge(point(0.0, -step))
    "ArrowDown" => nudge(point(0.0, step))
    " " | "Enter" => if not event.repeat { play.grab(:keyboard, play.places.press) }
    else => return
  }

  event.prevent_default()
}

pub fn up_on_board(event: KeyEvent) {
  if event.key is " " | "Enter" { play.let_go(:keyboard) }
}

pub fn leave_board() {
  play.let_go(:keyboard)
  play.aim_away()
}

fn nudge(motion: Point) {
  if play.holder is none { play.aim_by_keys(motion) } else { play.drag(:keyboard, motion) }
}
