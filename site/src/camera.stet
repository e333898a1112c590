// Where things on the board appear in the picture. The board's own axes run across it, down it and
// out of its face, in pitches from its middle.
import vectors { Vec3, vec3 }
import ./board { Depth, travel }
import ./forces { Tilt }
import ./point { Point, point, turned }

// The picture is this many units wide and high, however many pixels it's drawn with.
pub const picture_width = 1280.0
pub const picture_height = 920.0

const picture_middle = point(622.0, 432.0)
const units_per_pitch = 10.05
const eye_distance = 270.0

// The eye is a little to the left and above, so that an upright relief can be seen to stand out.
const yaw_degrees = 13.0
const pitch_degrees = 5.0

// How far the middle of a pin's head is from the face of the board, in pitches.
pub fn head_height(depth: Depth) -> F64 { 0.4 + 7.5 * F64(depth) / F64(travel) }

// The board's three axes, as the eye sees them.
pub type Camera { across: Vec3<F64>, down: Vec3<F64>, out: Vec3<F64> }

pub fn Camera.new(tilt: Tilt) -> Camera {
  Camera {
    across: seen(vec3(1.0, 0.0, 0.0), tilt),
    down: seen(vec3(0.0, 1.0, 0.0), tilt),
    out: seen(vec3(0.0, 0.0, 1.0), tilt),
  }
}

fn seen(axis: Vec3<F64>, tilt: Tilt) -> Vec3<F64> {
  tilted = tipped(axis, F64(tilt))
  swung = turned(point(tilted.z, tilted.x), yaw_degrees.to_radians())
  tipped(vec3(swung.y, tilted.y, swung.x), pitch_degrees)
}

// Tips the top toward the eye.
fn tipped(axis: Vec3<F64>, degrees: F64) -> Vec3<F64> {
  side_on = turned(point(axis.z, axis.y), degrees.to_radians())
  vec3(axis.x, side_on.y, side_on.x)
}

// A place in the picture, and how many units a pitch takes up there.
pub data Spot { x: F64, y: F64, scale: F64 }

pub fn Camera.project(self, place: Point, height: F64) -> Spot {
  x = @across.x * place.x + @down.x * place.y + @out.x * height
  y = @across.y * place.x + @down.y * place.y + @out.y * height
  z = @across.z * place.x + @down.z * place.y + @out.z * height
  scale = units_per_pitch * eye_distance / (eye_distance - z)
  Spot { x: picture_middle.x + x * scale, y: picture_middle.y + y * scale, scale }
}

// Where the eye is, on the board's axes.
pub fn Camera.eye(self) -> Vec3<F64> { vec3(@across.z, @down.z, @out.z) * eye_distance }

// The place at this height above the board that's drawn at a spot of the picture. A spot that's
// above the horizon gives a place far beyond the board's edge.
pub fn Camera.place_under(self, spot: Point, height: F64) -> Point {
  sight = Vec3.of((spot - picture_middle) / units_per_pitch, -eye_distance)
  along = vec3(sight.dot(@across), sight.dot(@down), min(sight.dot(@out), -1.0))
  (@eye() + along * ((height - @eye().z) / along.z)).xy()
}
