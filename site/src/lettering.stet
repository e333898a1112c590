// Inks typed text with the browser's fonts, so that any script can be pressed.
import browser
import ./emboss { Ink, emboss, font_size, lines_of, margin, stack }
import ./mould { Mould }

// It's none if the text has nothing in it that shows.
pub fn mould_of(text: Str) -> Mould? {
  lines = lines_of(text)
  sizes = lines.map(line => new_pen(1, 1).measure_text(line))
  inked_widths = sizes.map(size => size.actual_bounding_box_left + size.actual_bounding_box_right)
  stacked = stack(sizes.map(ink_of))
  width = cells((try inked_widths.max()) + F64(2 * margin))
  height = cells(F64(stacked.height))

  pen = new_pen(width, height)
  for i, line in lines {
    left = (F64(width) - inked_widths[i]) / 2.0 + sizes[i].actual_bounding_box_left
    pen.fill_text(line, left, stacked.baselines[i])
  }

  pixels = pen.get_image_data(0, 0, width, height).data.list()
  emboss(List.filled_by(width * height, cell => pixels[cell * 4 + 3] > 127), width, height)
}

fn ink_of(size: TextMetrics) -> Ink {
  Ink {
    ascent: size.actual_bounding_box_ascent.ceil().to_int_clamped(-2000, 2000),
    descent: size.actual_bounding_box_descent.ceil().to_int_clamped(-2000, 2000),
  }
}

fn cells(length: F64) -> Size { length.ceil().to_int_clamped(1, 2000) }

fn new_pen(width: Size, height: Size) -> OffscreenCanvasRenderingContext2D {
  pen = OffscreenCanvas(width, height).get_context("2d") else panic("a new canvas has a 2D context")
  pen.font = "bold {font_size}px Verdana, 'DejaVu Sans', sans-serif"
  pen.direction = :ltr
  pen
}
