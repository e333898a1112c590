// What a spot of the picture shows, and where on the board it aims.
import ./board { Pin, Side, travel }
import ./camera { Camera, head_height }
import ./frame { inner_corner, is_within, kept_in_frame, outer_corner }
import ./point { Point }

pub type Part = pins | frame
pub data Target { part: Part, place: Point }

// It's none if the spot is beside the board.
pub fn target_at(camera: Camera, spot: Point, _pins: [Pin], side: Side) -> Target? {
  place = camera.place_under(spot, 0.0)
  if is_within(aim_at(camera, spot, side), inner_corner) or is_within(place, inner_corner) {
    return Target { part: :pins, place }
  }

  if is_within(place, outer_corner) { Target { part: :frame, place } } else { none }
}

// An object is aimed at the pins that it will meet first, which are those at the stop on its side.
pub fn aim_at(camera: Camera, spot: Point, side: Side) -> Point {
  kept_in_frame(camera.place_under(spot, head_height(if side == :back { 0 } else { travel })))
}
