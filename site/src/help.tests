import test_tabs { css, role, wait }
import ./helpers { open_board, open_page, roll }

with test_tabs

test "the hint says why a press would do nothing" {
  set_time_limit(2m)
  tab = open_board()
  expect tab.has_text(css("#hint"), "Press or drag on the pins.")
  tab.click("In front")
  expect tab.has_text(css("#hint"), "No pins are out to be pushed back.")
  roll(tab, "Roll all out")
  expect tab.has_text(css("#hint"), "Press or drag on the pins.")
  tab.click("Behind")
  expect tab.has_text(css("#hint"), "Every pin is right out.")
  tab.type("Letters to press", " ")
  expect tab.has_text(css("#hint"), "There are no letters to press.")
}

test "the help lists the keys, and Escape closes it" {
  set_time_limit(2m)
  tab = open_page()
  tab.click("How to play")
  expect tab.has_text(role(:dialog), "Tap the board")
  expect tab.texts(css("dialog dl"))[0].contains("Roll it flat Shift R")
  expect tab.texts(css("dialog dl"))[0].contains("Take a cast C")
  expect tab.has_text(role(:dialog), "Put back makes the whole board match it again")
  expect tab.has_text(role(:dialog), "While you hold it in, change Size or Turn")
  tab.press("escape")
  expect tab.count(role(:dialog)) == 0
}
