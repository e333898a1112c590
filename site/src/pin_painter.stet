// Draws the pins, from the furthest to the nearest.
import browser
import ./camera { Camera, head_height }
import ./finish { Finish }
import ./holes { Hole, hole_count, position }
import ./metal { head_fill, level_count }
import ./picture { Area, Picture, PinLook, pin_area }
import ./point { distance }

// In pitches.
const head_width = 1.02
const shaft_width = 0.42

pub type PinPainter { sheet: ImageBitmap, cell_size: Int }

// `cell_size` is how many pixels wide a head's picture is.
pub fn PinPainter.new(finish: Finish, cell_size: Int) -> PinPainter {
  tints = finish.tints()
  (width, height) = (level_count * cell_size, tints.size * cell_size)
  sheet = OffscreenCanvas(width, height)
  pen = sheet.get_context("2d") else panic("a new canvas has a 2D context")
  pixels = metal.sheet_pixels(tints, cell_size)
  pen.put_image_data(ImageData(Uint8ClampedArray(pixels), width, height), 0, 0)
  PinPainter { sheet: sheet.transfer_to_image_bitmap(), cell_size }
}

// Draws every pin that may show in the area.
pub fn PinPainter.draw(self, pen: CanvasRenderingContext2D, picture: Picture, area: Area) {
  (camera, looks) = (Camera(picture.tilt), picture.looks)
  for ring in reverse rings(camera) {
    shown = ring.filter(hole => pin_area(camera, hole, looks[hole].depth).overlaps(area))
    if shown.any(hole => looks[hole].shows_shaft) {
      trace_shafts(pen, camera, shown, looks)
      stroke_shafts(pen, camera.project(position(ring[0]), 0.0).scale * shaft_width)
    }

    for hole in shown { @draw_head(pen, camera, hole, looks[hole]) }
  }
}

fn PinPainter.draw_head(
  self,
  pen: CanvasRenderingContext2D,
  camera: Camera,
  hole: Hole,
  look: PinLook,
) {
  spot = camera.project(position(hole), head_height(look.depth))
  (cell, size) = (@cell_size, spot.scale * head_width / head_fill)
  (left, top) = (spot.x - size / 2.0, spot.y - size / 2.0)
  pen.draw_image(@sheet, look.level * cell, look.tint * cell, cell, cell, left, top, size, size)
}

// Sorts the holes into thin rings round the place that the eye is over. A pin can only hide those
// that are in rings further out, so a whole ring's shafts can be drawn in one stroke.
fn rings(camera: Camera) -> List<List<Hole>> {
  center = camera.eye().xy()
  var found = List<List<Hole>>()
  for hole in 0..hole_count {
    ring = (distance(center, position(hole)) * 1.5).to_int_clamped(low: 0)
    while found.size <= ring { found.push([]) }
    found[ring].push(hole)
  }

  found
}

fn trace_shafts(pen: CanvasRenderingContext2D, camera: Camera, holes: [Hole], looks: [PinLook]) {
  pen.begin_path()
  for hole in holes {
    if not looks[hole].shows_shaft { continue }
    foot = camera.project(position(hole), 0.0)
    head = camera.project(position(hole), head_height(looks[hole].depth))
    pen.move_to(foot.x, foot.y)
    pen.line_to(head.x, head.y)
  }
}

// A shaft is dark, with a streak of light down its middle.
fn stroke_shafts(pen: CanvasRenderingContext2D, width: F64) {
  pen.stroke_style = "#2c3036"
  pen.line_width = width
  pen.stroke()
  pen.stroke_style = "#9aa3ae"
  pen.line_width = width * 0.3
  pen.stroke()
}
