// The pins' heads are drawn from one sheet of small pictures, which this file computes. The sheet
// has a column for each brightness, and a row for each tint.
import vectors { Vec3, vec3 }
import ./point { Point, point }
import ./sculpt { bump, ease }

// Red, green and blue, each from 0 to 1.
pub type Color = Vec3<F64>

pub const level_count = 40

// A head is drawn with a clear border, so that the next one on the sheet can't bleed into it.
pub const head_fill = 0.86

// What a polished dome reflects at one pixel: the room, the lamp, and how much of it is dome.
data Reflection { room: F64, lamp: F64, cover: F64 }

fn reflection(place: Point, cell_size: Int) -> Reflection {
  radius = place.length()
  ceiling = ease(place.y + 0.35 * place.x, 0.45, -0.35)
  desk = bump(place, point(0.3, 0.68), point(0.5, 0.2))
  Reflection {
    room: (0.3 + 0.7 * ceiling + 0.42 * desk) * (1.0 - 0.6 * ease(radius, 0.7, 1.05)),
    lamp: bump(place, point(-0.3, -0.36), point(0.3, 0.27)),
    cover: ((1.0 - radius) * F64(cell_size) * head_fill / 2.0 + 0.5).clamp(0.0, 1.0),
  }
}

// Four bytes for each pixel, which are red, green, blue and opacity.
pub fn sheet_pixels(tints: [Color], cell_size: Int) -> List<u8> {
  dome = List.filled_by(cell_size * cell_size, i => {
    pixel = point(F64(i % cell_size) + 0.5, F64(i / cell_size) + 0.5)
    reflection((pixel * (2.0 / F64(cell_size)) - point(1.0, 1.0)) / head_fill, cell_size)
  })

  var pixels = List<u8>()
  for tint in tints {
    for row in dome.chunks(cell_size) {
      for level in 0..level_count {
        light = F64(level) / F64(level_count - 1)
        for seen in row {
          push_pixel(edit pixels, shade(tint, seen, light), seen.cover)
        }
      }
    }
  }

  pixels
}

fn shade(tint: Color, seen: Reflection, light: F64) -> Color {
  glare = seen.lamp * (0.04 + 1.05 * light)
  tint * (seen.room * (0.05 + 1.06 * light)) + vec3(1.0, 0.97, 0.92) * glare
}

pub fn push_pixel(edit pixels: List<u8>, color: Color, opacity: F64) {
  for part in [color.x, color.y, color.z, opacity] {
    pixels.push(u8((part * 255.0).to_int_clamped(0, 255)))
  }
}
