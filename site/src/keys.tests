import test_tabs { BrowserTab, css, wait }
import ./helpers {
  Grip, all_depths, canvas, depth_near, depths_now, hold_at_middle, is_object_in, looks_raised,
  open_board, open_page, open_tall_board, point_at, press_at, press_times, release, ring, roll,
  row_depths, standing,
}
import ./holes { Hole, columns, position }
import ./point { point }

with test_tabs

test "the arrow keys aim, and drag the object while Space is held" {
  set_time_limit(2m)
  tab = open_board()
  tab.click("Fingertip")
  tab.focus(css(canvas))
  for _ in 0..5 { tab.press("up") }
  tab.key_down("space")
  wait(300ms)
  for _ in 0..10 { tab.press("right") }
  tab.key_up("space")
  for _ in 0..5 { tab.press("right") }
  wait(1s)
  expect looks_raised(tab, 0.0, -10.0) and looks_raised(tab, 12.0, -10.0)
  expect not looks_raised(tab, 12.0, 0.0) and not looks_raised(tab, 34.0, -10.0)
}

test "the arrow keys aim on from a click, and Enter holds the object in while it's down" {
  set_time_limit(2m)
  tab = open_tall_board("Fingertip")
  press_at(tab, -20.0, 10.0)
  press_times(tab, "right", 10)
  expect not is_object_in(tab)
  tab.key_down("enter")
  wait(1s)
  expect is_object_in(tab)
  press_times(tab, "up", 10)
  wait(1s)
  expect is_object_in(tab)
  tab.key_up("enter")
  wait(600ms)
  depths = depths_now(tab)
  expect not is_object_in(tab) and depth_near(depths, -10.0, 10.0) == 0
  for (x, y) in [(-20.0, 10.0), (0.0, 10.0), (0.0, 0.0), (0.0, -10.0)] {
    expect depth_near(depths, x, y) == 100
  }
}

test "the mouse can't take or move the object that Space holds, nor the keys the mouse's" {
  set_time_limit(2m)
  grip = each(Grip.space, Grip.mouse)
  tab = open_tall_board("Fingertip")
  hold_at_middle(tab, grip)
  if grip == :space {
    press_at(tab, 30.0, 0.0)
  } else {
    press_times(tab, "right", 10)
    tab.press("space")
    wait(600ms)
  }

  expect is_object_in(tab)
  release(tab, grip)
  depths = depths_now(tab)
  expect not is_object_in(tab) and depth_near(depths, 0.0, 0.0) == 100
  expect ring(depths, point(0.0, 0.0), 5.0).all(depth => depth == 0)
}

test "the left and down arrows aim too, but not with Ctrl held" {
  set_time_limit(2m)
  tab = open_board()
  tab.click("Fingertip")
  tab.focus(css(canvas))
  for _ in 0..5 {
    for key in ["left", "down", "ctrl+down"] { tab.press(key) }
  }

  tab.press("space")
  wait(600ms)
  expect tab.has_text(css("figcaption"), "Row 50 of")
  expect looks_raised(tab, -10.0, 10.0) and not looks_raised(tab, 10.0, 10.0)
}

test "the keyboard's object is let go when the focus leaves, but the mouse's isn't" {
  set_time_limit(2m)
  tab = open_board()
  tab.focus(css(canvas))
  tab.key_down("space")
  wait(300ms)
  expect tab.attribute(css(".object"), "d") != ""
  tab.focus("Tap")
  wait(300ms)
  expect tab.attribute(css(".object"), "d") == ""

  point_at(tab, 20.0, 0.0)
  tab.pointer_down()
  tab.key_up("space")
  tab.focus("Tap")
  wait(500ms)
  expect tab.attribute(css(".object"), "d") != ""
}

test "each letter key does what the help says, and stops at its limit" {
  set_time_limit(2m)
  tab = open_board()
  for key in ["w", "w", "s", "d", "d", "a", "e", "e", "q", "f"] { tab.press(key) }
  expect [tab.value("Tilt"), tab.value("Size"), tab.value("Turn")] == ["-5", "110", "15"]
  expect tab.attribute("In front", "aria-pressed") == "true"
  for _ in 0..13 {
    for key in ["w", "a", "e"] { tab.press(key) }
  }

  expect [tab.value("Tilt"), tab.value("Size"), tab.value("Turn")] == ["-60", "50", "-150"]
  tab.press("u")
  tab.click("Roll all out")
  wait(1500ms)
  expect tab.value("Tilt") == "0" and standing(tab) > 7000
  tab.press("shift+r")
  wait(1s)
  expect standing(tab) == 0
}

test "only Shift+R rolls the board flat, and in the text box it types an R" {
  set_time_limit(2m)
  tab = open_board()
  press_at(tab, 0.0, 0.0)
  relief = all_depths(tab)
  tab.press("r")
  wait(1s)
  tab.type("Letters to press", "")
  tab.press("shift+r")
  wait(1s)
  expect tab.value("Letters to press") == "R"
  expect standing(tab) > 620 and all_depths(tab) == relief
  tab.press_in(css(canvas), "shift+r")
  wait(1s)
  expect standing(tab) == 0
}

test "T taps the board" {
  set_time_limit(2m)
  tab = open_page()
  wait(1500ms)
  whole = standing(tab)
  tab.press("t")
  wait(800ms)
  expect standing(tab) < whole
}

test "letters that are typed in the box aren't shortcuts" {
  set_time_limit(2m)
  tab = open_page()
  tab.type("Letters to press", "wade")
  expect [tab.value("Tilt"), tab.value("Size"), tab.value("Turn")] == ["0", "100", "0"]
}

test "T taps at the marks, as a right click there would" {
  set_time_limit(2m)
  tab = open_board()
  roll(tab, "Roll all out")
  tab.focus(css(canvas))
  key = each("left", "right")
  for _ in 0..20 { tab.press(key) }
  tab.press("t")
  wait(200ms)
  early = if key == "left" { row_depths(tab) } else { row_depths(tab).reversed() }
  expect early[..20].any(depth => depth < 100) and early[60..].all(depth => depth == 100)
}

test "with Shift, the arrow keys can show the next row in the cutaway" {
  set_time_limit(2m)
  tab = open_board()
  tab.press_in(css(canvas), "shift+down")
  expect tab.has_text(css("figcaption"), "Row 39 of")
}

// Takes long steps as far as they fit, and then short ones.
fn step_to(tab: BrowserTab, pitches: F64, back: Str, on: Str) {
  key = if pitches < 0.0 { back } else { on }
  halves = (2.0 * pitches.abs()).round().to_int() else panic("it isn't a number")
  for _ in 0..halves / 4 { tab.press(key) }
  for _ in 0..halves % 4 { tab.press("shift+{key}") }
}

// The holes are in two corners, by the middle, and in rows of both kinds.
test "the keyboard alone can press on any pin, and tap there" {
  set_time_limit(2m)
  (row, column) = each((0, 0), (74, 95), (13, 70), (38, 47), (61, 22))
  hole = Hole(row * columns + column)
  tab = open_board()
  tab.press_in("Fingertip", "enter")
  for _ in 0..5 { tab.press("a") }
  tab.focus(css(canvas))
  step_to(tab, position(hole).x, "left", "right")
  step_to(tab, position(hole).y, "up", "down")
  expect tab.has_text(css("figcaption"), "Row {row + 1} of")
  tab.press("space")
  wait(400ms)
  expect row_depths(tab)[column] == 100 and row_depths(tab).count(depth => depth == 100) == 1

  // In a fifth of a second, a tap's ring goes about 40 pitches.
  tab.press_in("Roll all out", "enter")
  wait(1s)
  for key in ["shift+left", "shift+right", "t"] { tab.press_in(css(canvas), key) }
  wait(200ms)
  depths = row_depths(tab)
  shaken = List.filled_by(columns, i => i).filter(i => depths[i] < 100)
  expect shaken.any(i => (i - column).abs() < 10) and shaken.all(i => (i - column).abs() < 45)
}
