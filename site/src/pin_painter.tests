import ./board { Depth }
import ./forces { Tilt }

test "a pin's head is drawn inside the pin's area" (tilt: Tilt, hole: Hole, depth: Depth) {
  area = pin_area(Camera(tilt), hole, depth)
  head = Camera(tilt).project(position(hole), head_height(depth))

  // The area may be trimmed by a pixel, which is two units on the smallest canvas.
  reach = head.scale * head_width / head_fill / 2.0 + 2.0
  expect area.top_left.x < head.x - reach and head.x + reach < area.bottom_right.x
  expect area.top_left.y < head.y - reach and head.y + reach < area.bottom_right.y
}
