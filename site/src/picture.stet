// Works out how each pin is to look, and which part of the canvas has to be painted again.
import ./board { Depth, Pin }
import ./camera { Camera, head_height, picture_height, picture_width }
import ./finish { marked_tint, tint_for }
import ./forces { Tap, Tilt, jolts }
import ./holes { Hole, hole_count, neighbors, position }
import ./lighting
import ./metal { level_count }
import ./point { Point, point }

// The thin rim of an object isn't marked, so that its outline is crisp.
const faintest_mark = 12

// No part of a pin is drawn further than this many units from its center line.
const pin_margin = 10.0

// All that there is to show. `marks` is the reach of an object whose place is to be shown, since
// the object itself is never drawn.
pub data Scene { pins: List<Pin>, tilt: Tilt, taps: List<Tap>, marks: List<Depth>? }

// `tint` and `level` are the row and the column of the head's picture on the sheet.
pub data PinLook { depth: Depth, tint: Int, level: Int, shows_shaft: Bool }
pub data Picture { tilt: Tilt, looks: List<PinLook> }

pub fn picture_of(scene: Scene) -> Picture {
  lit = lighting.brightness(scene.pins, scene.tilt, jolts(scene.taps))
  looks = scene.pins.map(pin => {
    mark = if scene.marks is some(marks) { marks[pin.hole] } else { 0 }
    (tint, light) = if mark > faintest_mark {
      (marked_tint, 0.6 * lit[pin.hole] + F64(mark) / 230.0)
    } else {
      (tint_for(pin.depth), lit[pin.hole])
    }

    level = (light * F64(level_count)).to_int_clamped(0, level_count - 1)
    PinLook { depth: pin.depth, tint, level, shows_shaft: shows_shaft(scene.pins, pin.hole) }
  })

  Picture { tilt: scene.tilt, looks }
}

// The heads nearly touch, so a shaft only shows beside a lower pin or at the edge of the board.
fn shows_shaft(pins: [Pin], hole: Hole) -> Bool {
  depth = pins[hole].depth
  depth > 6 and neighbors(hole).any(other => other == hole or pins[other].depth < depth - 6)
}

// A rectangle, in the picture's units.
pub data Area { top_left: Point, bottom_right: Point }

const whole_area = Area {
  top_left: point(0.0, 0.0),
  bottom_right: point(picture_width, picture_height),
}

pub fn Area.overlaps(self, other: Area) -> Bool {
  @top_left.x < other.bottom_right.x
    and other.top_left.x < @bottom_right.x
    and @top_left.y < other.bottom_right.y
    and other.top_left.y < @bottom_right.y
}

fn Area.joined(self, other: Area) -> Area {
  Area {
    top_left: @top_left.min(other.top_left),
    bottom_right: @bottom_right.max(other.bottom_right),
  }
}

// The area that a pin can cover, from its hole to its head.
pub fn pin_area(camera: Camera, hole: Hole, depth: Depth) -> Area {
  foot = camera.project(position(hole), 0.0)
  head = camera.project(position(hole), head_height(depth))
  Area {
    top_left: point(min(foot.x, head.x) - pin_margin, min(foot.y, head.y) - pin_margin),
    bottom_right: point(max(foot.x, head.x) + pin_margin, max(foot.y, head.y) + pin_margin),
  }
}

// It's none if the two pictures look the same.
pub fn Picture.area_changed_since(self, painted: Picture?) -> Area? {
  before = painted else return whole_area
  if before.tilt != @tilt { return whole_area }
  camera = Camera(@tilt)
  var changed: Area? = none
  for hole in 0..hole_count {
    if @looks[hole] == before.looks[hole] { continue }
    area = pin_area(camera, hole, max(@looks[hole].depth, before.looks[hole].depth))
    changed = area.joined(changed else area)
  }

  changed
}
