// Turns typed text into a mould. It's inked with the browser's fonts, so any script can be pressed.
import browser
import ./emboss { emboss }
import ./line_breaks { lines_of }
import ./mould { Mould }
import ./stacking { Ink, font_size, stack }

// It's none if the text has nothing in it that shows.
pub fn mould_of(text: Str) -> Mould? {
  lines = lines_of(text)
  sizes = lines.map(line => new_pen(1, 1).measure_text(line))
  stacked = stack(sizes.map(ink_of))
  (width, height) = (stacked.width, stacked.height)

  pen = new_pen(width, height)
  for i, line in lines {
    left = (F64(width) - inked_width(sizes[i])) / 2.0 + sizes[i].actual_bounding_box_left
    pen.fill_text(line, left, stacked.baselines[i])
  }

  pixels = pen.get_image_data(0, 0, width, height).data.list()
  emboss(List.filled_by(width * height, cell => pixels[cell * 4 + 3] > 127), width, height)
}

fn ink_of(size: TextMetrics) -> Ink {
  Ink {
    width: cells(inked_width(size)),
    ascent: cells(size.actual_bounding_box_ascent),
    descent: cells(size.actual_bounding_box_descent),
  }
}

fn inked_width(size: TextMetrics) -> F64 {
  size.actual_bounding_box_left + size.actual_bounding_box_right
}

fn cells(length: F64) -> Int { length.ceil().to_int() else panic("text has a finite size") }

fn new_pen(width: Size, height: Size) -> OffscreenCanvasRenderingContext2D {
  pen = OffscreenCanvas(width, height).get_context("2d") else panic("a new canvas has a 2D context")
  pen.font = "bold {font_size}px Verdana, 'DejaVu Sans', sans-serif"
  pen.direction = :ltr
  pen
}
