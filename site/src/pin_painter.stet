// Draws the pins, from the furthest to the nearest.
import browser
import ./board { Pin }
import ./camera { Camera, Spot, head_height }
import ./finish { Finish, marked_tint, tint_for }
import ./forces { jolts }
import ./holes { Hole, hole_count, neighbors, position }
import ./lighting
import ./metal { head_fill, level_count }
import ./point { distance }
import ./scene { Scene }

// In pitches.
const head_width = 1.02
const shaft_width = 0.42

// The thin rim of an object isn't marked, so that its outline is crisp.
const faintest_mark = 12

pub type PinPainter { sheet: ImageBitmap, cell_size: Int }

// `cell_size` is how many pixels wide a head's picture is.
pub fn PinPainter.new(finish: Finish, cell_size: Int) -> PinPainter {
  tints = finish.tints()
  (width, height) = (level_count * cell_size, tints.size * cell_size)
  sheet = OffscreenCanvas(width, height)
  pen = sheet.get_context("2d") else panic("a new canvas has a 2D context")
  pixels = metal.sheet_pixels(tints, cell_size)
  pen.put_image_data(ImageData(Uint8ClampedArray(pixels), width, height), 0, 0)
  PinPainter { sheet: sheet.transfer_to_image_bitmap(), cell_size }
}

pub fn PinPainter.draw(self, pen: CanvasRenderingContext2D, scene: Scene) {
  camera = Camera(scene.tilt)
  lit = lighting.brightness(scene.pins, scene.tilt, jolts(scene.taps))
  for ring in reverse rings(camera) {
    draw_shafts(pen, camera, ring.filter(hole => shows_shaft(scene.pins, hole)), scene.pins)
    for hole in ring {
      depth = scene.pins[hole].depth
      spot = camera.project(position(hole), head_height(depth))
      mark = if scene.marks is some(marks) { marks[hole] } else { 0 }
      if mark > faintest_mark {
        @draw_head(pen, spot, marked_tint, 0.6 * lit[hole] + F64(mark) / 260.0)
      } else {
        @draw_head(pen, spot, tint_for(depth), lit[hole])
      }
    }
  }
}

fn PinPainter.draw_head(self, pen: CanvasRenderingContext2D, spot: Spot, tint: Int, light: F64) {
  level = (light * F64(level_count)).to_int_clamped(0, level_count - 1)
  (cell, size) = (@cell_size, spot.scale * head_width / head_fill)
  (left, top) = (spot.x - size / 2.0, spot.y - size / 2.0)
  pen.draw_image(@sheet, level * cell, tint * cell, cell, cell, left, top, size, size)
}

// Sorts the holes into thin rings round the place that the eye is over. A pin can only hide those
// that are in rings further out, so a whole ring's shafts can be drawn in one stroke.
fn rings(camera: Camera) -> List<List<Hole>> {
  center = camera.eye().xy()
  var found = List<List<Hole>>()
  for hole in 0..hole_count {
    ring = (distance(center, position(hole)) * 1.5).to_int_clamped(low: 0)
    while found.size <= ring { found.push([]) }
    found[ring].push(hole)
  }

  found
}

// The heads nearly touch, so a shaft only shows beside a lower pin or at the edge of the board.
fn shows_shaft(pins: [Pin], hole: Hole) -> Bool {
  depth = pins[hole].depth
  depth > 6 and neighbors(hole).any(other => other == hole or pins[other].depth < depth - 6)
}

fn draw_shafts(pen: CanvasRenderingContext2D, camera: Camera, holes: [Hole], pins: [Pin]) {
  first = holes.first() else return
  pen.begin_path()
  for hole in holes {
    foot = camera.project(position(hole), 0.0)
    head = camera.project(position(hole), head_height(pins[hole].depth))
    pen.move_to(foot.x, foot.y)
    pen.line_to(head.x, head.y)
  }

  width = camera.project(position(first), 0.0).scale * shaft_width
  pen.stroke_style = "#2c3036"
  pen.line_width = width
  pen.stroke()
  pen.stroke_style = "#9aa3ae"
  pen.line_width = width * 0.3
  pen.stroke()
}
