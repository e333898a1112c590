import test_tabs { BrowserTab, css, wait }
import ./camera { Camera }
import ./frame
import ./helpers {
  canvas, depth_near, depths_now, hold_at, is_object_in, object_columns, open_board,
  open_tall_board, pixel_of, point_at, press_at, release, ring, roll, row_depths, standing,
}
import ./keys
import ./point { point, turned }

with test_tabs

test "a dragged hoof leaves a wake that's half as high as its prints" {
  set_time_limit(2m)
  tab = open_board()
  point_at(tab, -35.0, 0.0)
  tab.pointer_down()
  wait(300ms)
  point_at(tab, 42.0, 0.0)
  tab.pointer_up()
  wait(1s)
  row = row_depths(tab)
  expect row[..28].has(100) and row[76..].has(100)
  expect row[40..70].all(depth => 50 <= depth < 70)
}

test "a press from the front lands on the head that's under the pointer" {
  set_time_limit(2m)
  tab = open_board()
  roll(tab, "Roll all out")
  tab.click("In front")
  tab.click("Fingertip")

  // This is the hole in row 11, column 21.
  press_at(tab, -27.75, -23.38, depth: 100)
  row = row_depths(tab)
  expect tab.has_text(css("figcaption"), "Row 11 of") and row[20] == 0
  expect (row[17] - row[23]).abs() < 10
}

test "an object that's dragged off the picture stops at the frame, and is let go there" {
  set_time_limit(2m)
  tab = open_board()
  point_at(tab, 0.0, 0.0)
  tab.pointer_down()
  wait(300ms)
  tab.point_at(
    css(canvas),
    tab.bounding_box(css(canvas)).width + 150.0,
    pixel_of(tab, point(60.0, 0.0)).y,
  )
  wait(600ms)
  expect is_object_in(tab)
  tab.pointer_up()
  wait(300ms)
  expect not is_object_in(tab) and row_depths(tab)[85..].has(100)
}

test "a tap spreads from where the pointer is, and the next one there shakes other pins" {
  set_time_limit(2m)
  tab = open_board()
  var rows = List<List<Int>>()
  for _ in 0..2 {
    roll(tab, "Roll all out")
    point_at(tab, -40.0, 0.0)
    tab.right_click(css(canvas))
    wait(200ms)
    early = row_depths(tab)
    expect early[..20].any(depth => depth < 100) and early[60..].all(depth => depth == 100)
    wait(800ms)
    rows.push(row_depths(tab))
  }

  expect rows[0] != rows[1]
}

test "an object is let go when the window loses the focus" {
  set_time_limit(2m)
  tab = open_board()
  point_at(tab, 0.0, 0.0)
  tab.pointer_down()
  wait(400ms)
  expect is_object_in(tab)
  tab.hide()
  tab.show()
  wait(400ms)
  expect not is_object_in(tab)
}

test "a mouse whose object was taken by a roll presses nothing until its next click" {
  set_time_limit(2m)
  tab = open_tall_board("Fingertip")
  hold_at(tab, :mouse, point(-30.0, 20.0))
  wait(300ms)
  tab.press("shift+r")
  wait(1s)
  point_at(tab, 30.0, 20.0)
  wait(300ms)
  expect not is_object_in(tab)
  release(tab, :mouse)
  expect not is_object_in(tab) and standing(tab) == 0
  press_at(tab, 30.0, 20.0)
  depths = depths_now(tab)
  expect depth_near(depths, 30.0, 20.0) == 100
  expect ring(depths, point(30.0, 20.0), 5.0).all(depth => depth == 0)
}

test "a click on the frame taps, even when the object would come from in front" {
  set_time_limit(2m)
  tab = open_board()
  press_at(tab, 30.0, 0.0)
  whole = standing(tab)
  tab.click("In front")
  point_at(tab, 50.5, 0.0)
  tab.pointer_down()
  wait(300ms)
  expect not is_object_in(tab)
  tab.pointer_up()
  wait(900ms)
  expect standing(tab) < whole
}

test "a click on pins that stand out over the frame isn't a tap" {
  set_time_limit(2m)
  tab = open_board()
  roll(tab, "Roll all out")
  press_at(tab, 47.0, 0.0, depth: 100)
  expect row_depths(tab).all(depth => depth == 100)
}

test "a click on the edge of a tilted frame taps" {
  set_time_limit(2m)
  tab = open_board()
  tab.type("Tilt", "25")
  wait(2s)
  fallen = standing(tab)
  edge = Camera(25).project(point(0.0, -frame.outer_corner.y), -frame.thickness / 2.0)
  scale = tab.bounding_box(css(canvas)).width / picture_width
  tab.point_at(css(canvas), edge.x * scale, edge.y * scale)
  tab.pointer_down()
  tab.pointer_up()
  wait(900ms)
  expect standing(tab) > fallen + 2000
}

test "a drag along the frame isn't a tap" {
  set_time_limit(2m)
  tab = open_board()
  press_at(tab, 0.0, -15.0)
  whole = standing(tab)
  rail = pixel_of(tab, point(0.0, -35.5))
  tab.point_at(css(canvas), rail.x, rail.y)
  tab.pointer_down()
  tab.point_at(css(canvas), rail.x + 150.0, rail.y)
  tab.pointer_up()
  wait(900ms)
  expect standing(tab) == whole
}

test "a press on the frame is a tap if it only trembles, and not if it's dragged in any direction" {
  set_time_limit(2m)
  tab = open_board()
  roll(tab, "Roll all out")
  rail = pixel_of(tab, point(-51.5, 0.0))
  for (pixels, is_tap) in [(8.0, false), (3.0, true)] {
    for eighth in 0..8 {
      to = rail + turned(point(pixels, 0.0), F64(45 * eighth).to_radians())
      before = row_depths(tab)
      tab.point_at(css(canvas), rail.x, rail.y)
      tab.pointer_down()
      tab.point_at(css(canvas), to.x, to.y)
      tab.pointer_up()
      wait(if is_tap { 700ms } else { 200ms })
      expect (row_depths(tab) != before) == is_tap
    }
  }
}

test "swapping sides doesn't drag an object that's being held" {
  set_time_limit(2m)
  tab = open_board()
  tab.type("Tilt", "-50")
  tab.click("Fingertip")
  wait(600ms)
  middle = pixel_of(tab, point(0.0, 0.0), tilt: -50)
  tab.point_at(css(canvas), middle.x, middle.y)
  tab.pointer_down()
  wait(300ms)
  tab.press("f")
  tab.point_at(css(canvas), middle.x + 1.0, middle.y)
  wait(300ms)
  expect tab.texts(css("figcaption")) == ["Row 38 of 75 from the side, front upward"]
}

// The row that the object is over, and its outline there.
fn held_place(tab: BrowserTab) -> (List<Text>, Text?) {
  (tab.texts(css("figcaption")), tab.attribute(css(".object"), "d"))
}

test "a held object only moves as far as its pointer does, whichever keys are pressed meanwhile" {
  set_time_limit(2m)
  tab = open_board()
  tab.click("Fingertip")
  pixel = pixel_of(tab, point(-27.75, -23.38))
  tab.point_at(css(canvas), pixel.x, pixel.y)
  tab.pointer_down()
  wait(300ms)
  start = held_place(tab)
  expect is_object_in(tab)

  // A roll takes the object out of the hand.
  for command in keys.commands.filter(it => it.id != :roll_flat) {
    for _ in 0..5 { tab.press(command.keys) }
    wait(400ms)
    tab.point_at(css(canvas), pixel.x + 1.0, pixel.y)
    tab.point_at(css(canvas), pixel.x, pixel.y)
    wait(200ms)

    // These two change its outline about the same pin, and the keys after them change it back.
    if command.id is :shrink | :turn_left {
      columns = object_columns(tab)
      expect held_place(tab).0 == start.0 and columns.sum() == 20 * columns.size
    } else {
      expect held_place(tab) == start
    }
  }
}

test "a press lands on its marks after the board has tilted under a resting mouse" {
  set_time_limit(2m)
  tab = open_board()
  point_at(tab, 0.0, -15.0)
  for _ in 0..10 { tab.press("w") }
  wait(600ms)
  marked_row = tab.texts(css("figcaption"))
  tab.pointer_down()
  wait(300ms)
  expect is_object_in(tab) and tab.texts(css("figcaption")) == marked_row
}

// The row that's marked, and whether the mouse is shown as a hand that would take the frame.
fn promise(tab: BrowserTab) -> (List<Text>, Int) {
  (tab.texts(css("figcaption")), tab.count(css(".on-frame")))
}

// The first of these places goes off the pins as the board tilts.
test "a resting mouse shows what a moving one would, whichever keys are pressed" {
  set_time_limit(2m)
  tab = open_board()
  pixel = pixel_of(tab, point(-10.0, each(-30.0, 20.0)))
  tab.point_at(css(canvas), pixel.x, pixel.y)
  for command in keys.commands {
    for _ in 0..7 { tab.press(command.keys) }
    wait(500ms)
    resting = promise(tab)
    tab.point_at(css(canvas), pixel.x + 1.0, pixel.y)
    tab.point_at(css(canvas), pixel.x, pixel.y)
    expect promise(tab) == resting
  }
}
