import test_tabs { BrowserTab, css, wait }
import ./helpers { all_depths, looks_raised, open_board, point_at, press_at, row_depths, standing }
import ./holes { position, row_spacing }
import ./point { Point }

with test_tabs

test "typed letters are pressed in the middle, and read the right way round" {
  set_time_limit(2m)
  tab = open_board()
  tab.type("Letters to press", "L")
  tab.press("enter")
  wait(600ms)
  expect tab.attribute("Letters", "aria-pressed") == "true"
  expect looks_raised(tab, -8.0, -10.0) and looks_raised(tab, 8.0, 13.5)
  expect not looks_raised(tab, 8.0, -10.0)
}

test "the letters can be pressed anywhere, like any other thing" {
  set_time_limit(2m)
  tab = open_board()
  tab.type("Letters to press", "I")
  tab.click("Paw")
  tab.click("Letters")
  press_at(tab, 30.0, 0.0)
  expect looks_raised(tab, 30.0, 10.0) and looks_raised(tab, 30.0, -10.0)
  expect not looks_raised(tab, 0.0, 0.0)
}

test "text with nothing to see presses nothing" {
  set_time_limit(2m)
  tab = open_board()
  expect tab.is_enabled("Press letters")
  for text in ["", "   ", "\u{200b}"] {
    tab.type("Letters to press", text)
    expect tab.is_disabled("Press letters")
  }

  press_at(tab, 0.0, 0.0)
  expect standing(tab) == 0
}

test "one line's tails don't run into the next line's accents" {
  set_time_limit(2m)
  tab = open_board()
  tab.type("Letters to press", "Happy Åsa")
  tab.press("enter")
  wait(600ms)

  // Both lines reach well past these rows, so a clear one is between them.
  var clear_count = 0
  for row in -8..=8 {
    point_at(tab, 40.0, F64(row) * row_spacing)
    if row_depths(tab).all(depth => depth < 60) { clear_count += 1 }
  }

  expect 1 <= clear_count <= 4
}

// The corners of a run of rows that each have a pin well out.
data Band { from: Point, to: Point }

fn bands_of(tab: BrowserTab, text: Str) -> List<Band> {
  tab.type("Letters to press", text)
  tab.press("enter")
  wait(600ms)
  var bands = List<Band>()
  for hole, depth in all_depths(tab) {
    if depth < 60 { continue }
    place = position(hole)
    if edit bands.last() is some(band) and place.y - band.to.y < 1.0 {
      band = Band { from: band.from.min(place), to: band.to.max(place) }
    } else {
      bands.push(Band { from: place, to: place })
    }
  }

  bands
}

test "a greeting's lines are pressed apart, centered, and as large as their room allows" {
  set_time_limit(2m)
  (text, line_count, widest_line) =
    each(("Congratulations", 2, 0), ("Congratulations Tom", 3, 0), ("Happy birthday Maria", 3, 1))

  bands = bands_of(open_board(), text)
  expect bands.size == line_count
  for band in bands {
    expect (band.from.x + band.to.x).abs() <= 1.5 and band.to.x <= bands[widest_line].to.x
    expect band.from.y >= -26.0 and band.to.y <= 26.0
  }

  expect 38.0 <= bands[widest_line].to.x <= 44.0
}

test "lines that are shrunk a long way still have a row of pins between them" {
  set_time_limit(2m)
  expect bands_of(open_board(), "Happy WWWWWWWWWWWl").size == 2
}
