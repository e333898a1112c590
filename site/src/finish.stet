// What the pins are made of, which only changes their color.
import vectors { vec3 }
import ./board { Depth, travel }
import ./metal { Color }

pub table Finish | label: Str {
  steel          | "Steel"
  brass          | "Brass"
  tempered       | "Tempered"
}

// Steel that's heated turns from blue through purple to straw. Here the color follows the depth.
const temper_colors = [
  vec3(0.25, 0.55, 1.0),
  vec3(0.62, 0.4, 1.0),
  vec3(1.0, 0.36, 0.62),
  vec3(1.0, 0.55, 0.25),
  vec3(1.0, 0.86, 0.45),
]

const band_count = 12

// The tint of a pin that an object is over comes after those for the bands of depth.
pub const marked_tint = band_count

pub fn tint_for(depth: Depth) -> Int { depth * band_count / (travel + 1) }

pub fn Finish.tints(self) -> List<Color> {
  bands = List.filled_by(band_count, band => match self {
    :steel => vec3(0.86, 0.9, 0.96)
    :brass => vec3(1.0, 0.74, 0.32)
    :tempered => temper_color(F64(band) / F64(band_count - 1))
  })

  bands + [if self == :steel { vec3(1.0, 0.7, 0.22) } else { vec3(0.45, 1.0, 0.88) }]
}

fn temper_color(part: F64) -> Color {
  along = part * F64(temper_colors.size - 1)
  below = along.to_int_clamped(0, temper_colors.size - 2)
  temper_colors[below].mix(temper_colors[below + 1], along - F64(below))
}
