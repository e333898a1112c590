import test_tabs { BrowserTab, css, wait }
import ./helpers { canvas, looks_raised, open_board, pixel_of, point_at, press_at, standing }
import ./point { point }

with test_tabs

// This place is on the frame's top rail.
const rail_y = -35.5

fn reading(tab: BrowserTab) -> Text { tab.texts(css("#tilt-reading"))[0] }

fn loose(tab: BrowserTab) -> Int {
  words = reading(tab).words().list()
  words[words.size - 2].replace(",", "").to_int() else panic("it isn't a number")
}

test "a slight tilt releases nothing" {
  set_time_limit(2m)
  tab = open_board()
  expect reading(tab) == "Upright · beats the friction of 0 pins" and tab.is_disabled("Stand it up")
  press_at(tab, 0.0, 0.0)
  out = standing(tab)
  tab.type("Tilt", "-11")
  wait(1s)
  expect reading(tab) == "11° back · beats the friction of 0 pins" and standing(tab) == out
}

test "tilting forward lets out most of the pins that it says it beats, and never more" {
  set_time_limit(2m)
  tab = open_board()
  tab.type("Tilt", "32")
  wait(1s)
  expect reading(tab).starts_with("32° forward") and 2500 < loose(tab) < 4500
  expect loose(tab) * 3 / 4 < standing(tab) <= loose(tab)
  tab.click("Stand it up")
  expect reading(tab).starts_with("Upright")
}

test "tilting back and tapping makes the whole relief slip away" {
  set_time_limit(2m)
  tab = open_board()
  press_at(tab, 0.0, 0.0)
  tab.type("Tilt", "-60")
  wait(2s)
  expect 0 < standing(tab) < 100
  for _ in 0..5 {
    tab.click("Tap")
    wait(300ms)
  }

  wait(700ms)
  expect standing(tab) == 0
}

test "a click on the frame or a right click taps, and a click beside the board doesn't" {
  set_time_limit(2m)
  tab = open_board()
  press_at(tab, 0.0, -15.0)
  whole = standing(tab)
  press_at(tab, 0.0, -40.0)
  expect standing(tab) == whole
  press_at(tab, 0.0, rail_y)
  wait(300ms)
  tapped = standing(tab)
  expect whole / 2 < tapped < whole
  point_at(tab, 20.0, 0.0)
  tab.right_click(css(canvas))
  wait(900ms)
  expect standing(tab) < tapped and not looks_raised(tab, 31.0, 0.0)
}

test "dragging the frame tilts the board as far as its limit, and isn't a tap" {
  set_time_limit(2m)
  tab = open_board()
  press_at(tab, 0.0, -15.0)
  whole = standing(tab)
  rail = pixel_of(tab, point(0.0, rail_y))
  height = tab.bounding_box(css(canvas)).height
  tab.point_at(css(canvas), rail.x, rail.y)
  tab.pointer_down()
  tab.point_at(css(canvas), rail.x, rail.y + height * 0.053)
  expect tab.value("Tilt") == "10"
  tab.point_at(css(canvas), rail.x, rail.y + height * 0.8)
  expect tab.value("Tilt") == "60"
  tab.point_at(css(canvas), rail.x, rail.y)
  tab.pointer_up()
  wait(1s)
  expect tab.value("Tilt") == "0" and standing(tab) == whole
}

test "a tilted board is drawn tilted, and a press on it lands under the pointer" {
  set_time_limit(2m)
  tab = open_board()
  top = pixel_of(tab, point(0.0, rail_y))
  expect tab.color_at(css(canvas), top.x, top.y).a == 255
  tab.type("Tilt", "-50")
  wait(600ms)
  expect tab.color_at(css(canvas), top.x, top.y).a == 0

  // This is the hole in row 11, column 21.
  pixel = pixel_of(tab, point(-27.75, -23.38), tilt: -50)
  tab.click("Fingertip")
  tab.point_at(css(canvas), pixel.x, pixel.y)
  tab.pointer_down()
  wait(400ms)
  expect tab.has_text(css("figcaption"), "Row 11 of")
  expect (tab.attribute(css(".heads"), "d") else "").contains("M205 -100v0")
}

test "one finger can hold an object in while another tilts the board" {
  set_time_limit(2m)
  tab = open_board()
  (middle, rail) = (pixel_of(tab, point(0.0, 0.0)), pixel_of(tab, point(0.0, 35.5)))
  tab.finger_down(css(canvas), middle.x, middle.y)
  tab.finger_down(css(canvas), rail.x, rail.y, finger: 2)
  tab.finger_move(css(canvas), rail.x, rail.y - 300.0, finger: 2)
  tab.finger_up(finger: 2)
  wait(2s)
  expect tab.value("Tilt") == "-60" and standing(tab) > 600
  tab.finger_up()
  wait(2s)
  expect standing(tab) < 100
}
