// A small picture of a mould, as if it were made of plaster.
import vectors { vec3 }
import ./metal { push_pixel }
import ./mould { Mould }

const toward_lamp = vec3(-0.55, -0.6, 0.58)
const plaster = vec3(1.0, 0.93, 0.8)

// Four bytes for each of the mould's cells, which are red, green, blue and opacity.
pub fn pixels(mould: Mould) -> List<u8> {
  var all = List<u8>()
  for y in 0..mould.height {
    for x in 0..mould.width {
      across = mould.cell(x + 1, y) - mould.cell(x - 1, y)
      down = mould.cell(x, y + 1) - mould.cell(x, y - 1)
      facing = vec3(-across, -down, 0.16).normalize_or_zero()
      height = mould.cell(x, y)
      light = 0.2 + 0.38 * height + 0.52 * max(facing.dot(toward_lamp), 0.0)
      push_pixel(edit all, plaster * light, height * 12.0)
    }
  }

  all
}
