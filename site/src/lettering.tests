import test_tabs { css, wait }
import ./helpers { looks_raised, open_board, point_at, press_at, row_depths, standing }
import ./holes { row_spacing }

with test_tabs

test "typed letters are pressed in the middle, and read the right way round" {
  set_time_limit(2m)
  tab = open_board()
  tab.type("Letters to press", "L")
  tab.press("enter")
  wait(600ms)
  expect tab.attribute("Letters", "aria-pressed") == "true"
  expect looks_raised(tab, -8.0, -10.0) and looks_raised(tab, 8.0, 13.5)
  expect not looks_raised(tab, 8.0, -10.0)
}

test "the letters can be pressed anywhere, like any other thing" {
  set_time_limit(2m)
  tab = open_board()
  tab.type("Letters to press", "I")
  tab.click("Paw")
  tab.click("Letters")
  press_at(tab, 30.0, 0.0)
  expect looks_raised(tab, 30.0, 10.0) and looks_raised(tab, 30.0, -10.0)
  expect not looks_raised(tab, 0.0, 0.0)
}

test "text with nothing to see presses nothing" {
  set_time_limit(2m)
  tab = open_board()
  expect tab.is_enabled("Press letters")
  for text in ["", "   ", "\u{200b}"] {
    tab.type("Letters to press", text)
    expect tab.is_disabled("Press letters")
  }

  press_at(tab, 0.0, 0.0)
  expect standing(tab) == 0
}

test "one line's tails don't run into the next line's accents" {
  set_time_limit(2m)
  tab = open_board()
  tab.type("Letters to press", "Happy Åsa")
  tab.press("enter")
  wait(600ms)

  // Both lines reach well past these rows, so a clear one is between them.
  var clear_count = 0
  for row in -8..=8 {
    point_at(tab, 40.0, F64(row) * row_spacing)
    if row_depths(tab).all(depth => depth < 60) { clear_count += 1 }
  }

  expect 1 <= clear_count <= 4
}
