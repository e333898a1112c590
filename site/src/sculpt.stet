// Tools for computing shapes. An outline is given by how far inside it a place is, which is
// negative outside. Heights run from 0 to 1.
import ./point { Point, distance, point }

pub fn disk(place: Point, center: Point, radius: F64) -> F64 { radius - distance(place, center) }

// This is exact along the oval's short axis, and close enough elsewhere.
pub fn oval(place: Point, center: Point, radii: Point) -> F64 {
  (1.0 - (place - center).over(radii).length()) * min(radii.x, radii.y)
}

// A rod with round ends, which tapers from one radius to the other.
pub fn rod(place: Point, from: Point, from_radius: F64, to: Point, to_radius: F64) -> F64 {
  along = ((place - from).dot(to - from) / (to - from).length_squared()).clamp(0.0, 1.0)
  disk(place, from.mix(to, along), from_radius + (to_radius - from_radius) * along)
}

// The greater of two outlines or heights, with a fillet where they're within `fillet`.
pub fn join(a: F64, b: F64, fillet: F64) -> F64 {
  closeness = max(fillet - (a - b).abs(), 0.0) / fillet
  max(a, b) + closeness * closeness * fillet / 4.0
}

// Raises an outline to a plateau, whose edge is a quarter circle of this radius.
pub fn rounded(inside: F64, radius: F64) -> F64 {
  short_of_top = 1.0 - (inside / radius).clamp(0.0, 1.0)
  (1.0 - short_of_top * short_of_top).sqrt()
}

// Rises smoothly from 0 to 1 as the value goes from `from` to `to`.
pub fn ease(value: F64, from: F64, to: F64) -> F64 {
  part = ((value - from) / (to - from)).clamp(0.0, 1.0)
  part * part * (3.0 - 2.0 * part)
}

// A soft hill, which is 1 at its center.
pub fn bump(place: Point, center: Point, radii: Point) -> F64 {
  (-(place - center).over(radii).length_squared()).exp()
}

// Folds the left half onto the right, so that a shape only has to describe one side.
pub fn mirrored(place: Point) -> Point { point(place.x.abs(), place.y) }
