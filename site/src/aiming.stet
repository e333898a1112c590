// What a spot of the picture shows, and where on the board it aims.
import ./board { Pin, Side, travel }
import ./camera { Camera, head_height }
import ./frame { inner_corner, is_within, kept_in_frame, thickness }
import ./holes { hole_near, position }
import ./point { Point, distance }

// In pitches. It's a little more than a head's radius, so that the gaps between heads count too.
const head_reach = 0.6

// The slack, in pitches, keeps a corner of the frame from slipping between two steps.
const edge_steps = 30
const edge_slack = 0.3

pub type Part = pins | frame
pub data Target { part: Part, place: Point }

// Follows the line of sight down to the first thing that it meets. It's none beside the board.
pub fn target_at(camera: Camera, spot: Point, pins: [Pin]) -> Target? {
  for depth in reverse 0..=travel {
    place = camera.place_under(spot, head_height(depth))
    hole = hole_near(place)
    if pins[hole].depth >= depth and distance(place, position(hole)) < head_reach {
      return Target { part: :pins, place }
    }
  }

  face = camera.place_under(spot, 0.0)
  if is_within(face, inner_corner) { return Target { part: :pins, place: face } }

  // Below the face, it may still meet one of the frame's edges.
  for step in 0..=edge_steps {
    place = camera.place_under(spot, -thickness * F64(step) / F64(edge_steps))
    if distance(place, kept_in_frame(place)) < edge_slack { return Target { part: :frame, place } }
  }

  none
}

// An object is aimed at the pins that it will meet first, which are those at the stop on its side.
pub fn aim_at(camera: Camera, spot: Point, side: Side) -> Point {
  kept_in_frame(camera.place_under(spot, head_height(if side == :back { 0 } else { travel })))
}
