import test_tabs { wait }
import ./helpers { open_board, standing }

with test_tabs

// The rolling pin crosses 3.5 columns of 75 pins in a tick, which is 1,575 pins in six ticks.
test "the toy ticks 60 times a second, at any frame rate" {
  set_time_limit(2m)
  tab = open_board()
  tab.set_frame_rate(each(10, 20))
  tab.click("Roll all out")
  wait(300ms)
  before = standing(tab)
  wait(100ms)
  expect 1500 <= standing(tab) - before <= 1650
}

test "the time that a tab spends hidden isn't made up when it comes back" {
  set_time_limit(2m)
  tab = open_board()
  tab.click("Roll all out")
  wait(200ms)
  before = standing(tab)
  tab.hide()
  wait(5s)
  tab.show()
  wait(100ms)
  expect before < standing(tab) <= before + 2 * 1650
}
