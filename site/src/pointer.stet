// What a mouse, a pen or a finger does on the picture of the board.
import browser
import ./camera { picture_width }
import ./forces { Tilt }
import ./play { is_over_pins, place_at, target_at }
import ./point { Point, point }
import ./stray_clicks

const left_button = 0
const right_button = 2

// A press on the frame is a tap, unless it goes further than this many pixels.
const tap_slack = 5.0

// How far the board would tilt for a drag from the top of the picture to the bottom.
const degrees_per_height = 200.0

// A pointer that's holding the frame.
data Tilter { id: Int, from: Point, from_tilt: Tilt, has_dragged: Bool = false }

// One pointer can press an object while another tilts the board.
var tilter: Tilter? = none

// Where in the picture the pointer that has the object last was.
var held_spot = point(0.0, 0.0)
var is_held_by_touch = false

// Whether the pointer would take hold of the frame, or already has.
pub live is_on_frame = play.holder is none and (@tilter is not none or play.is_pointing_off_pins)

// A spot is in the picture's own units, however many pixels the canvas has.
fn canvas_pixel_of(event: PointerEvent) -> Point { point(event.x, event.y) }
fn spot_of(event: PointerEvent) -> Point { canvas_pixel_of(event) * (picture_width / event.width) }

// Whether this is a finger on a control while another finger holds the object in. A browser makes
// no click of its tap and may not slide a knob for it, so the control has to follow it. A stray
// finger doesn't count. With `beside_mouse`, a mouse or a pen may be holding the object instead.
pub fn is_second_finger(event: PointerEvent, beside_mouse: Bool = false) -> Bool {
  is_held = play.holder is some(:pointer(_)) and (@is_held_by_touch or beside_mouse)
  is_held and event.touch and not stray_clicks.is_stray(event)
}

pub fn down(event: PointerEvent) {
  if stray_clicks.is_stray(event) { return }
  if event.button == right_button { tap_if_on_board(event) }
  if event.button != left_button { return }
  if not is_over_pins(spot_of(event)) {
    if @tilter is none {
      @tilter = Tilter {
        id: event.id,
        from: canvas_pixel_of(event),
        from_tilt: play.toy.wanted_tilt,
      }
    }
  } else if play.holder is none {
    @held_spot = spot_of(event)
    @is_held_by_touch = event.touch
    play.grab(:pointer(event.id), place_at(@held_spot))
  }
}

pub fn move(event: PointerEvent) {
  if not event.touch { hear_other_button(event) }
  follow(event)
}

// While one button is down, a browser reports a change in another as a move that names it. In
// `buttons`, the left one is 1 and the right one is 2.
fn hear_other_button(event: PointerEvent) {
  held = browser.event_of(event.handle)?.as<MouseEvent>()?.buttons else return
  if event.button == right_button and held & 2 != 0 { down(event) }
  if event.button == left_button {
    if held & 1 != 0 { down(event) } else { up(event) }
  }
}

fn follow(event: PointerEvent) {
  // A mouse aims wherever it is, even after a stray press.
  if event.touch and stray_clicks.is_stray(event) { return }
  spot = spot_of(event)
  if play.holder == :pointer(event.id) {
    // It goes as far as the pointer has, since a tilt may have swung it out from under the pointer.
    play.drag(:pointer(event.id), place_at(spot) - place_at(@held_spot))
    @held_spot = spot
  } else if @tilter is not none {
    play.aim_away()
  } else {
    play.aim_by_pointer(spot)
  }

  if @tilter is some(held) and held.id == event.id {
    motion = canvas_pixel_of(event) - held.from
    if held.has_dragged or motion.length() > tap_slack {
      @tilter = Tilter { ..held, has_dragged: true }
      play.lean(
        held.from_tilt + (motion.y / event.height * degrees_per_height).to_int_clamped(-180, 180)
      )
    }
  }
}

pub fn leave(event: PointerEvent) {
  if event.touch { play.lift_finger() } else { play.aim_away() }
}

pub fn up(event: PointerEvent) {
  if @tilter is some(held) and held.id == event.id and not held.has_dragged {
    tap_if_on_board(event)
  }

  cancel(event)

  // A pointer that lets go of the frame goes back to hovering.
  follow(event)
}

pub fn cancel(event: PointerEvent) {
  if @tilter?.id == event.id { @tilter = none }
  play.let_go(:pointer(event.id))
}

fn tap_if_on_board(event: PointerEvent) {
  if target_at(spot_of(event)) is some(target) { play.tap(target.place) }
}

// A button that's let go in another window may never be reported.
task release_on_blur {
  loop {
    await Window.wait_for(["blur"])
    @tilter = none
    play.take_away()
  }
}
