// Clicks and taps that come just after the one that closed the question or the help.
import random
import test_tabs { BrowserTab, css, wait }
import ./helpers {
  Grip, all_depths, canvas, cast_names, chosen, depth_near, depths_now, is_object_in, knob_of,
  open_board, open_tall_board, pixel_of, press_at, slide_right, standing,
}
import ./point { Point, point, turned }

with test_tabs

fn click_here(tab: BrowserTab) {
  tab.pointer_down()
  tab.pointer_up()
}

fn click_twice(tab: BrowserTab, target: Str) {
  tab.hover(target)
  click_here(tab)
  wait(150ms)
  click_here(tab)
  wait(600ms)
}

// A board with a hoofprint, and its cast chosen.
fn open_with_cast() -> BrowserTab {
  tab = open_board()
  tab.resize(1280, 720)
  press_at(tab, -25.0, -10.0)
  tab.press("c")
  tab.click("Cast 1")
  tab
}

fn open_dialog(tab: BrowserTab, button: Str) {
  tab.click(button)
  wait(1s)
}

fn middle_of(tab: BrowserTab, target: Str) -> Point {
  box = tab.bounding_box(target)
  point(box.x + box.width / 2.0, box.y + box.height / 2.0)
}

// A spot of the window, measured from the target's corner.
fn within(tab: BrowserTab, target: Str, spot: Point) -> Point {
  box = tab.bounding_box(target)
  spot - point(box.x, box.y)
}

fn click_at(tab: BrowserTab, target: Str, spot: Point) {
  offset = within(tab, target, spot)
  tab.point_at(target, offset.x, offset.y)
  click_here(tab)
}

test "a double click on either answer to the question leaves every pin as it was" {
  set_time_limit(3m)
  (answer, left_count) = each(("Keep it", 1), ("Throw it away", 0))
  tab = open_with_cast()
  relief = all_depths(tab)
  open_dialog(tab, "Throw away")
  click_twice(tab, answer)
  expect cast_names(tab).size == left_count and all_depths(tab) == relief
}

test "a double click on the help's Close leaves no pin out" {
  set_time_limit(2m)
  tab = open_board()
  tab.resize(1920, 1080)
  open_dialog(tab, "How to play")
  click_twice(tab, "Close")
  expect tab.count(css("dialog")) == 0 and standing(tab) == 0
}

test "a click that's a second after Keep it, or 100 pixels from it, presses the cast" {
  set_time_limit(2m)
  (delay, miss) = each((1s, point(0.0, 0.0)), (150ms, point(0.0, 100.0)))
  tab = open_with_cast()
  count = standing(tab)
  open_dialog(tab, "Throw away")
  spot = middle_of(tab, "Keep it")
  tab.click("Keep it")
  wait(delay)
  click_at(tab, css(canvas), spot + miss)
  wait(600ms)
  expect standing(tab) > count + 400
}

fn strike(tab: BrowserTab, grip: Grip, target: Str, spot: Point) {
  require grip != :space

  if grip == :mouse { return click_at(tab, target, spot) }
  offset = within(tab, target, spot)
  tab.finger_down(target, offset.x, offset.y)
  tab.finger_up()
}

// All that a click could change, with the pins as their count.
fn state_of(tab: BrowserTab) -> (Text, Bool, Int) {
  (tab.screen(), tab.is_focused("How to play"), tab.downloads().size)
}

// A click outside the help closes it, so that can be over anything. This finds the controls on the
// page, so it also tries any that are added.
test "the second half of a double click or tap that closes the help works no control" {
  set_time_limit(6m)
  grip = each(Grip.mouse, Grip.finger)
  tab = open_with_cast()
  tab.resize(1280, 1000)
  wait(3s)
  before = (tab.texts(css("[aria-pressed=true]")), standing(tab))
  boxes = tab.bounding_boxes(css("{canvas}, input, button:enabled"))
  expect boxes.size > 30
  for box in boxes {
    spot = point(box.x + 0.2 * box.width, box.y + 0.5 * box.height)
    tab.press_in("How to play", "enter")
    wait(600ms)
    strike(tab, grip, css("dialog"), spot)
    wait(100ms)
    expect tab.count(css("dialog")) == 0

    // A mouse aims wherever it is, without a click.
    if grip == :mouse { tab.point_at(css("main"), spot.x, spot.y) }
    closed = state_of(tab)
    strike(tab, grip, css("main"), spot)
    wait(200ms)
    expect state_of(tab) == closed and not is_object_in(tab)
  }

  expect (tab.texts(css("[aria-pressed=true]")), standing(tab)) == before
}

// Each press is held for longer than half a second, since it's when it begins that counts.
test "a press is ignored just if it begins within half a second and 30 pixels of the closing one" {
  set_time_limit(4m)
  tab = open_with_cast()
  var rng = random.new(2)
  for delay in [0ms, 450ms, 550ms] {
    for pixels in [0.0, 28.0, 32.0] {
      open_dialog(tab, "Throw away")
      miss = turned(point(pixels, 0.0), F64(rng.below(360)).to_radians())
      spot = middle_of(tab, "Keep it") + miss
      tab.click("Keep it")
      wait(delay)
      offset = within(tab, css(canvas), spot)
      tab.point_at(css(canvas), offset.x, offset.y)
      tab.pointer_down()
      wait(600ms)
      expect is_object_in(tab) == (delay > 500ms or pixels > 30.0)
      tab.pointer_up()
    }
  }
}

test "a third click is ignored too, and so is a right click, but keys work at once" {
  set_time_limit(2m)
  tab = open_with_cast()
  relief = all_depths(tab)
  open_dialog(tab, "Throw away")
  spot = middle_of(tab, "Keep it")
  tab.click("Keep it")
  for _ in 0..2 { click_at(tab, css(canvas), spot) }
  tab.right_click(css(canvas))
  tab.press("d")
  tab.press_in("Paw", "enter")
  expect tab.value("Size") == "110" and chosen(tab) == ["Paw"]
  wait(1s)
  expect all_depths(tab) == relief
}

test "a click works at once if a key closed the help, even just after a click inside it" {
  set_time_limit(2m)
  key = each("escape", "enter")
  tab = open_with_cast()
  open_dialog(tab, "How to play")
  spot = middle_of(tab, css("dialog p:nth-of-type(3)"))
  click_at(tab, css("dialog"), spot)
  tab.press_in("Close", key)
  click_at(tab, css(canvas), spot)
  wait(100ms)
  expect is_object_in(tab)
}

// Closes the help by a tap over a pixel of the target, and then slides a finger from there.
fn slide_after_help(tab: BrowserTab, target: Str, from: Point, delay: Duration) {
  box = tab.bounding_box(target)
  open_dialog(tab, "How to play")
  strike(tab, :finger, css("dialog"), point(box.x, box.y) + from)
  wait(delay)
  expect tab.count(css("dialog")) == 0
  slide_right(tab, target, from)
  wait(1s)
}

test "a stray finger slides no knob and leaves no wake, but one that lands a second later does" {
  set_time_limit(3m)
  tab = open_tall_board("Fingertip")
  (knob, on_pins) = (knob_of(tab, "Turn"), pixel_of(tab, point(-40.0, 0.0)))
  slide_after_help(tab, "Turn", knob, 150ms)
  slide_after_help(tab, css(canvas), on_pins, 150ms)
  expect tab.value("Turn") == "0" and standing(tab) == 0
  slide_after_help(tab, "Turn", knob, 1s)
  slide_after_help(tab, css(canvas), on_pins, 1s)
  expect tab.value("Turn") == "150"

  // The fingertip is still going in as it sets off, so its wake starts shallow.
  depths = depths_now(tab)
  for x in -40..=-33 { expect depth_near(depths, F64(x), 0.0) > 0 }
  expect depth_near(depths, -33.0, 0.0) == 100
}
