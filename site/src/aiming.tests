import random
import ./board { Depth }
import ./forces { Tilt }
import ./frame { outer_corner }
import ./holes { Hole, hole_count }
import ./point { point }

// Thousandths of the way from one end of something to the other.
type Share = Int where 1 <= it <= 999
type Rail = top | right | bottom | left

fn pins_with(depth: fn(Hole) -> Depth) -> List<Pin> {
  List.filled_by(hole_count, hole => Pin { hole, friction: 500, depth: depth(hole) })
}

// What's found at the spot where the painters draw this place and height.
fn target_drawn(pins: [Pin], tilt: Tilt, place: Point, height: F64) -> Target? {
  spot = Camera(tilt).project(place, height)
  target_at(Camera(tilt), point(spot.x, spot.y), pins)
}

// A place along a side of the rectangle that has this corner.
fn along(rail: Rail, corner: Point, share: Share) -> Point {
  part = F64(share) / 500.0 - 1.0
  corner.times(match rail {
    :top => point(part, -1.0)
    :right => point(1.0, part)
    :bottom => point(part, 1.0)
    :left => point(-1.0, part)
  })
}

test "wherever a pin's head is drawn, the pointer is on the pins" (seed: u32, tilt: Tilt) {
  var rng = random.new(seed)
  pins = pins_with(_ => Depth(rng.below(101)))
  for pin in pins {
    expect target_drawn(pins, tilt, position(pin.hole), head_height(pin.depth))?.part == :pins
  }
}

test "a pin that stands alone is found by its head, and a tap there spreads from it" (
  lone: Hole,
  depth: Depth,
  tilt: Tilt,
) {
  pins = pins_with(hole => if hole == lone { depth } else { 0 })
  found = target_drawn(pins, tilt, position(lone), head_height(depth))
  expect found is some(target) and distance(target.place, position(lone)) < 2.0
}

test "wherever a flat board's wood is drawn, the pointer is on the frame" (
  rail: Rail,
  share: Share,
  across: Share,
  tilt: Tilt,
) {
  pins = pins_with(_ => 0)

  // Even a flat pin's head hides a sliver of the rail behind it.
  face =
    along(rail, (inner_corner + point(1.5, 1.5)).mix(outer_corner, F64(across) / 1000.0), share)
  found = target_drawn(pins, tilt, face, 0.0)
  expect found is some(target) and target.part == :frame and distance(target.place, face) < 0.01

  edge = along(rail, outer_corner, share)
  outward = along(rail, outer_corner, 500)
  if (Camera(tilt).eye().xy() - outward).dot(outward) > 0.0 {
    expect target_drawn(pins, tilt, edge, -thickness * F64(across) / 1100.0)?.part == :frame
  }
}

test "the air over a flat board isn't a part of it" (tilt: Tilt) {
  far_rail = if tilt < -5 { Rail.top } else { Rail.bottom }
  above = along(far_rail, outer_corner + point(1.0, 1.0), 500)
  expect target_drawn(pins_with(_ => 0), tilt, above, 0.0) is none
}
