// What a mouse, a pen or a finger does on the picture of the board.
import ./board { travel }
import ./camera { Camera, head_height, picture_width }
import ./choice
import ./frame { inner_corner, is_within, kept_in_frame }
import ./play
import ./point { Point, point }

// The id of the pointer that's pressing an object.
var presser: Int? = none

fn spot_of(event: PointerEvent) -> Point { point(event.x, event.y) * (picture_width / event.width) }

// An object is aimed at the pins that it will meet first, which are those at the stop on its side.
fn place_of(event: PointerEvent) -> Point {
  height = head_height(if choice.side == :back { 0 } else { travel })
  Camera(play.toy.tilt).place_under(spot_of(event), height)
}

pub fn down(event: PointerEvent) {
  if event.button != 0 or @presser is not none { return }
  if is_within(place_of(event), inner_corner) {
    @presser = event.id
    play.grab(place_of(event))
  }
}

pub fn move(event: PointerEvent) {
  if @presser == event.id { play.drag(kept_in_frame(place_of(event))) }
}

pub fn up(event: PointerEvent) {
  if @presser == event.id { release() }
}

fn release() {
  @presser = none
  play.let_go()
}

// A button that's let go in another window may never be reported.
task release_on_blur {
  loop {
    await Window.wait_for(["blur"])
    release()
  }
}
