// Inks typed text with the browser's fonts, so that any script can be pressed.
import browser
import ./emboss { emboss, font_size, lines_of }
import ./mould { Mould }

const margin = 3.0
const line_height = F64(font_size) * 0.98

// It's none if the text has nothing in it that shows.
pub fn mould_of(text: Str) -> Mould? {
  lines = lines_of(text)
  sizes = lines.map(line => new_pen(1, 1).measure_text(line))
  inked_widths = sizes.map(size => size.actual_bounding_box_left + size.actual_bounding_box_right)
  first_baseline = margin + sizes[0].actual_bounding_box_ascent
  last_baseline = first_baseline + F64(lines.size - 1) * line_height
  width = cells((try inked_widths.max()) + 2.0 * margin)
  height = cells(last_baseline + sizes[lines.size - 1].actual_bounding_box_descent + margin)

  pen = new_pen(width, height)
  for i, line in lines {
    left = (F64(width) - inked_widths[i]) / 2.0 + sizes[i].actual_bounding_box_left
    pen.fill_text(line, left, first_baseline + F64(i) * line_height)
  }

  pixels = pen.get_image_data(0, 0, width, height).data.list()
  emboss(List.filled_by(width * height, cell => pixels[cell * 4 + 3] > 127), width, height)
}

fn cells(length: F64) -> Size { length.ceil().to_int_clamped(1, 2000) }

fn new_pen(width: Size, height: Size) -> OffscreenCanvasRenderingContext2D {
  pen = OffscreenCanvas(width, height).get_context("2d") else panic("a new canvas has a 2D context")
  pen.font = "bold {font_size}px Verdana, 'DejaVu Sans', sans-serif"
  pen.direction = :ltr
  pen
}
