// Clicks and taps that come just after the one that closed the question or the help.
import test_tabs { BrowserTab, css, wait }
import ./helpers { all_depths, canvas, cast_names, is_object_in, open_board, press_at, standing }
import ./point { Point, point }

with test_tabs

fn click_here(tab: BrowserTab) {
  tab.pointer_down()
  tab.pointer_up()
}

fn click_twice(tab: BrowserTab, target: Str) {
  tab.hover(target)
  click_here(tab)
  wait(150ms)
  click_here(tab)
  wait(600ms)
}

// A board with a hoofprint, and its cast chosen.
fn open_with_cast() -> BrowserTab {
  tab = open_board()
  tab.resize(1280, 720)
  press_at(tab, -25.0, -10.0)
  tab.press("c")
  tab.click("Cast 1")
  tab
}

fn open_dialog(tab: BrowserTab, button: Str) {
  tab.click(button)
  wait(1s)
}

fn middle_of(tab: BrowserTab, target: Str) -> Point {
  box = tab.bounding_box(target)
  point(box.x + box.width / 2.0, box.y + box.height / 2.0)
}

// A spot of the window, measured from the target's corner.
fn within(tab: BrowserTab, target: Str, spot: Point) -> Point {
  box = tab.bounding_box(target)
  spot - point(box.x, box.y)
}

fn click_at(tab: BrowserTab, target: Str, spot: Point) {
  offset = within(tab, target, spot)
  tab.point_at(target, offset.x, offset.y)
  click_here(tab)
}

test "a double click on either answer to the question leaves every pin as it was" {
  set_time_limit(3m)
  (answer, left_count) = each(("Keep it", 1), ("Throw it away", 0))
  tab = open_with_cast()
  relief = all_depths(tab)
  open_dialog(tab, "Throw away")
  click_twice(tab, answer)
  expect cast_names(tab).size == left_count and all_depths(tab) == relief
}

test "a double click on the help's Close leaves no pin out" {
  set_time_limit(2m)
  tab = open_board()
  tab.resize(1920, 1080)
  open_dialog(tab, "How to play")
  click_twice(tab, "Close")
  expect tab.count(css("dialog")) == 0 and standing(tab) == 0
}

test "a click that's a second after Keep it, or 100 pixels from it, presses the cast" {
  set_time_limit(2m)
  (delay, way) = each((1s, point(0.0, 0.0)), (150ms, point(0.0, 100.0)))
  tab = open_with_cast()
  count = standing(tab)
  open_dialog(tab, "Throw away")
  spot = middle_of(tab, "Keep it")
  tab.click("Keep it")
  wait(delay)
  click_at(tab, css(canvas), spot + way)
  wait(600ms)
  expect standing(tab) > count + 400
}
