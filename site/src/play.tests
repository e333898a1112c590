import test_tabs { becomes_true, css, wait }
import ./helpers { all_depths, is_object_in, open_board, press_at, roll, standing }

with test_tabs

// The rolling pin crosses 3.5 columns of 75 pins in a tick, which is 1,575 pins in six ticks.
test "the toy ticks 60 times a second, at any frame rate" {
  set_time_limit(2m)
  tab = open_board()
  tab.set_frame_rate(each(10, 20))
  tab.click("Roll all out")
  wait(300ms)
  before = standing(tab)
  wait(100ms)
  expect 1500 <= standing(tab) - before <= 1650
}

test "the time that a tab spends hidden isn't made up when it comes back" {
  set_time_limit(2m)
  tab = open_board()
  tab.click("Roll all out")
  wait(200ms)
  before = standing(tab)
  tab.hide()
  wait(5s)
  tab.show()
  wait(100ms)
  expect before < standing(tab) <= before + 2 * 1650
}

test "a horse from behind sends no pin back, during its walk or after it" {
  set_time_limit(2m)
  tab = open_board()
  roll(tab, "Roll all out")
  always(
    () => tab.has_text(css("#hint"), "Every pin is right out."),
    () => {
      tab.click("Send a horse")
      expect becomes_true(500ms, () => is_object_in(tab))
      wait(1500ms)
    },
  )

  expect all_depths(tab) == List.filled(7200, 100)
}

test "standing the board up brings no fallen pin back" {
  set_time_limit(2m)
  tab = open_board()
  press_at(tab, 0.0, 0.0)
  tab.type("Tilt", "-60")
  wait(4s)
  fallen = all_depths(tab, tilt: -60)
  expect 0 < standing(tab) < 100
  tab.click("Stand it up")
  wait(2s)
  expect all_depths(tab) == fallen
}
