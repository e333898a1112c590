import test_tabs { css, wait }
import ./helpers { canvas, is_object_in, open_board, pixel_of, point_at, press_at, row_depths }
import ./point { point }

with test_tabs

test "a dragged hoof leaves a wake that's half as high as its prints" {
  set_time_limit(2m)
  tab = open_board()
  point_at(tab, -35.0, 0.0)
  tab.pointer_down()
  wait(300ms)
  point_at(tab, 42.0, 0.0)
  tab.pointer_up()
  wait(1s)
  row = row_depths(tab)
  expect row[..28].has(100) and row[76..].has(100)
  expect row[40..70].all(depth => 50 <= depth < 70)
}

test "a press from the front lands on the head that's under the pointer" {
  set_time_limit(2m)
  tab = open_board()
  tab.click("Roll all out")
  wait(1s)
  tab.click("In front")
  tab.click("Fingertip")

  // This is the hole in row 11, column 21.
  press_at(tab, -27.75, -23.38, depth: 100)
  row = row_depths(tab)
  expect tab.has_text(css("figcaption"), "Row 11 of") and row[20] == 0
  expect (row[17] - row[23]).abs() < 10
}

test "an object that's dragged off the picture stops at the frame, and is let go there" {
  set_time_limit(2m)
  tab = open_board()
  point_at(tab, 0.0, 0.0)
  tab.pointer_down()
  wait(300ms)
  tab.point_at(
    css(canvas),
    tab.bounding_box(css(canvas)).width + 150.0,
    pixel_of(tab, point(60.0, 0.0)).y,
  )
  wait(600ms)
  expect is_object_in(tab)
  tab.pointer_up()
  wait(300ms)
  expect not is_object_in(tab) and row_depths(tab)[85..].has(100)
}

test "a tap spreads from where the pointer is, and the next one there shakes other pins" {
  set_time_limit(2m)
  tab = open_board()
  var rows = List<List<Int>>()
  for _ in 0..2 {
    tab.click("Roll all out")
    wait(1s)
    point_at(tab, -40.0, 0.0)
    tab.right_click(css(canvas))
    wait(200ms)
    early = row_depths(tab)
    expect early[..20].any(depth => depth < 100) and early[60..].all(depth => depth == 100)
    wait(800ms)
    rows.push(row_depths(tab))
  }

  expect rows[0] != rows[1]
}

test "an object is let go when the window loses the focus" {
  set_time_limit(2m)
  tab = open_board()
  point_at(tab, 0.0, 0.0)
  tab.pointer_down()
  wait(400ms)
  expect is_object_in(tab)
  tab.hide()
  tab.show()
  wait(400ms)
  expect not is_object_in(tab)
}
