import vectors { Vec2 }

// A place or a direction on a flat surface, with y pointing down.
pub type Point = Vec2<F64>

pub fn point(x: F64, y: F64) -> Point { Vec2 { x, y } }
pub fn distance(from: Point, to: Point) -> F64 { (to - from).length() }

// Turns a point clockwise about the origin.
pub fn turned(place: Point, radians: F64) -> Point {
  (sine, cosine) = (radians.sin(), radians.cos())
  point(place.x * cosine - place.y * sine, place.x * sine + place.y * cosine)
}
