// The size of the wooden frame round the pins, in pitches.
import ./holes { half_height, half_width }
import ./point { Point, point }

// These are the bottom right corners. The board's middle is at the origin.
pub const inner_corner = point(half_width + 1.0, half_height + 1.0)
pub const outer_corner = inner_corner + point(5.0, 5.0)
pub const thickness = 4.5

pub fn is_within(place: Point, corner: Point) -> Bool {
  place.x.abs() <= corner.x and place.y.abs() <= corner.y
}

// An object can be dragged as far as the frame's outer edge.
pub fn kept_in_frame(place: Point) -> Point { place.max(-outer_corner).min(outer_corner) }
