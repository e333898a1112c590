import test_tabs { BrowserTab, css, open_blank_tab, wait }
import ./board { Depth }
import ./helpers {
  all_depths, canvas, depths_now, discard, last_message, looks_raised, open_board, open_page,
  pixel_of, point_at, press_at, roll, standing,
}
import ./holes { position }
import ./point { Point, point }

with test_tabs

test "a horse walks over the board when the page opens" {
  set_time_limit(2m)
  tab = open_page()
  expect standing(tab) < 1000
  wait(1500ms)

  // Five prints at 84% of the natural size have about 520 pins each.
  expect 2400 < standing(tab) < 2800
}

test "the example in README.md runs as shown" {
  set_time_limit(2m)
  tab = open_page()
  roll(tab, "Roll flat")
  tab.click("Scallop")
  press_at(tab, 0.0, 0.0)
  (shell, count) = (depths_now(tab), standing(tab))
  tab.click("Take a cast")
  expect last_message(tab) == "Cast 1 is on the shelf."
  tab.type("Tilt", "-60")
  wait(2s)
  expect 0 < standing(tab) < count / 4
  for _ in 0..5 {
    tab.click("Tap")
    wait(500ms)
  }

  expect tab.texts(css("#standing")) == ["0 of 7,200 pins out"]
  for button in ["Stand it up", "Cast 1", "Put back"] { tab.click(button) }
  wait(4s)
  discard(tab, "Cast 1")
  expect depths_now(tab) == shell
}

test "the hoofprints are there from the start for someone who asks for less motion" {
  set_time_limit(2m)
  tab = open_blank_tab()
  tab.set_reduced_motion(true)
  tab.visit("/")
  expect 2400 < standing(tab) < 2800
}

test "a horse can be sent over the front of a board that's been rolled out" {
  set_time_limit(2m)
  tab = open_board()
  roll(tab, "Roll all out")
  expect tab.texts(css("#standing")) == ["7,200 of 7,200 pins out"]
  tab.click("In front")
  tab.click("Send a horse")
  wait(1500ms)
  expect 6000 < standing(tab) < 7000
}

test "a press in the middle of a roll comes after the roll" {
  set_time_limit(2m)
  tab = open_page()
  wait(300ms)
  tab.click("Roll flat")
  press_at(tab, 20.0, 0.0)
  wait(1s)
  expect 620 < standing(tab) < 760
}

test "a click presses a hoof where the pointer is" {
  set_time_limit(2m)
  tab = open_board()
  expect tab.texts(css("#standing")) == ["0 of 7,200 pins out"]
  press_at(tab, -20.0, 5.0)

  // A hoof is an oval of about 26 by 27 pitches, and there are 1.15 pins to a square pitch.
  expect 620 < standing(tab) < 760
  expect looks_raised(tab, -20.0, -7.7) and not looks_raised(tab, 20.0, -7.7)
}

test "twice the size makes four times the print" {
  set_time_limit(2m)
  tab = open_board()
  tab.type("Size", "200")
  press_at(tab, 0.0, 0.0)
  expect tab.is_visible("200%") and 2400 < standing(tab) < 2900
}

test "a horseshoe that's turned half way round opens upward" {
  set_time_limit(2m)
  tab = open_board()
  tab.click("Horseshoe")
  press_at(tab, -22.0, 0.0)
  tab.type("Turn", "180")
  press_at(tab, 22.0, 0.0)
  expect looks_raised(tab, -22.0, -13.0) and not looks_raised(tab, -22.0, 13.0)
  expect looks_raised(tab, 22.0, 13.0) and not looks_raised(tab, 22.0, -13.0)
}

test "a quarter turn is clockwise, so the horseshoe opens to the left" {
  set_time_limit(2m)
  tab = open_board()
  tab.click("Horseshoe")
  tab.type("Turn", "90")
  press_at(tab, 0.0, 0.0)
  expect looks_raised(tab, 13.0, 0.0) and not looks_raised(tab, -13.0, 0.0)
}

test "pressing from the front sends pins back" {
  set_time_limit(2m)
  tab = open_board()
  press_at(tab, 0.0, 0.0)
  out = standing(tab)
  tab.click("In front")
  press_at(tab, 0.0, 0.0, depth: 100)
  expect standing(tab) < out - 100 and not looks_raised(tab, 0.0, -12.0)
}

test "dragging leaves a wake, and moving after letting go doesn't" {
  set_time_limit(2m)
  tab = open_board()
  point_at(tab, -30.0, 0.0)
  tab.pointer_down()
  wait(300ms)
  point_at(tab, 0.0, 0.0)
  tab.pointer_up()
  point_at(tab, 35.0, 0.0)
  wait(1s)

  // The wake adds a band of 30 by 29 pitches to the print, with the pins that it drags along.
  expect 1620 < standing(tab) < 1820
}

fn drag_underscores(tab: BrowserTab, from: Point, to: Point, depth: Depth) {
  tab.type("Letters to press", "_".repeat(12))
  tab.type("Size", "50")
  point_at(tab, from.x, from.y, depth: depth)
  tab.pointer_down()
  wait(300ms)
  point_at(tab, to.x, to.y, depth: depth)
  tab.pointer_up()
  wait(1s)
}

test "a thin line that's dragged quickly down leaves one unbroken wake" {
  set_time_limit(2m)
  tab = open_board()
  drag_underscores(tab, point(0.0, -28.0), point(0.0, 28.0), 0)
  for hole, depth in all_depths(tab) {
    away = position(hole).abs()
    if away.x <= 20.0 and away.y <= 26.0 { expect depth >= 30 }
    if away.x > 25.0 { expect depth == 0 }
  }
}

test "a thin line that's turned, and dragged quickly across the front, carves one unbroken wake" {
  set_time_limit(2m)
  tab = open_board()
  roll(tab, "Roll all out")
  tab.click("In front")
  tab.type("Turn", "90")
  drag_underscores(tab, point(-28.0, 0.0), point(28.0, 0.0), 100)
  tab.click("Behind")
  for hole, depth in all_depths(tab) {
    away = position(hole).abs()
    if away.x <= 26.0 and away.y <= 20.0 { expect depth <= 70 }
    if away.y > 25.0 { expect depth == 100 }
  }
}

test "a second finger doesn't take the object, and a touch that's interrupted lets it go" {
  set_time_limit(2m)
  tab = open_board()
  (left, right) = (pixel_of(tab, point(-25.0, 0.0)), pixel_of(tab, point(25.0, 0.0)))
  tab.finger_down(css(canvas), left.x, left.y)
  tab.finger_down(css(canvas), right.x, right.y, finger: 2)
  tab.finger_move(css(canvas), right.x, right.y + 30.0, finger: 2)
  tab.cancel_touch()
  wait(600ms)
  expect 620 < standing(tab) < 760
  press_at(tab, 25.0, 0.0)
  expect 1240 < standing(tab) < 1520
}

test "pressing things at random breaks nothing" {
  set_time_limit(4m)
  tab = open_page()
  tab.run_random_steps(30)
  expect 0 <= standing(tab) <= 7200
}
