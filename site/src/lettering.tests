import random
import test_tabs { BrowserTab, css, wait }
import ./helpers {
  all_depths, canvas, depths_now, extent_of, looks_raised, open_board, open_tall_board, point_at,
  press_at, print_in, roll, row_depths, standing,
}
import ./holes { Hole, columns, neighbors, position, row_spacing, rows }
import ./point { Point, point }

with test_tabs

test "typed letters are pressed in the middle, and read the right way round" {
  set_time_limit(2m)
  tab = open_board()
  tab.type("Letters to press", "L")
  tab.press("enter")
  wait(600ms)
  expect tab.attribute("Letters", "aria-pressed") == "true"
  expect looks_raised(tab, -8.0, -10.0) and looks_raised(tab, 8.0, 13.5)
  expect not looks_raised(tab, 8.0, -10.0)
}

test "the letters can be pressed anywhere, like any other thing" {
  set_time_limit(2m)
  tab = open_board()
  tab.type("Letters to press", "I")
  tab.click("Paw")
  tab.click("Letters")
  press_at(tab, 30.0, 0.0)
  expect looks_raised(tab, 30.0, 10.0) and looks_raised(tab, 30.0, -10.0)
  expect not looks_raised(tab, 0.0, 0.0)
}

test "text with nothing to see presses nothing" {
  set_time_limit(2m)
  tab = open_board()
  expect tab.is_enabled("Press letters")
  for text in ["", "   ", "\u{200b}"] {
    tab.type("Letters to press", text)
    expect tab.is_disabled("Press letters")
  }

  press_at(tab, 0.0, 0.0)
  expect standing(tab) == 0
}

test "one line's tails don't run into the next line's accents" {
  set_time_limit(2m)
  tab = open_board()
  tab.type("Letters to press", "Happy Åsa")
  tab.press("enter")
  wait(600ms)

  // Both lines reach well past these rows, so a clear one is between them.
  var clear_count = 0
  for row in -8..=8 {
    point_at(tab, 40.0, F64(row) * row_spacing)
    if row_depths(tab).all(depth => depth < 60) { clear_count += 1 }
  }

  expect 1 <= clear_count <= 4
}

// The corners of a run of rows that each have a pin well out.
data Band { from: Point, to: Point }

fn bands_of(tab: BrowserTab, text: Str) -> List<Band> {
  tab.type("Letters to press", text)
  tab.press("enter")
  wait(600ms)
  var bands = List<Band>()
  for hole, depth in all_depths(tab) {
    if depth < 60 { continue }
    place = position(hole)
    if edit bands.last() is some(band) and place.y - band.to.y < 1.0 {
      band = Band { from: band.from.min(place), to: band.to.max(place) }
    } else {
      bands.push(Band { from: place, to: place })
    }
  }

  bands
}

test "a greeting's lines are pressed apart, centered, and as large as their room allows" {
  set_time_limit(2m)
  (text, line_count, widest_line) =
    each(("Congratulations", 2, 0), ("Congratulations Tom", 3, 0), ("Happy birthday Maria", 3, 1))

  bands = bands_of(open_board(), text)
  expect bands.size == line_count
  for band in bands {
    expect (band.from.x + band.to.x).abs() <= 1.5 and band.to.x <= bands[widest_line].to.x
    expect band.from.y >= -26.0 and band.to.y <= 26.0
  }

  expect 38.0 <= bands[widest_line].to.x <= 44.0
}

test "lines that are shrunk a long way still have a row of pins between them" {
  set_time_limit(2m)
  expect bands_of(open_board(), "Happy WWWWWWWWWWWl").size == 2
}

fn reaches_rim(depths: [Int]) -> Bool {
  print_in(depths).any(hole => {
    hole / columns == 0 or hole / columns == rows - 1 or (hole + 1) % columns <= 1
  })
}

// How many parts of a print stand apart from each other.
fn letter_count(depths: [Int]) -> Int {
  var unseen = Set.of(print_in(depths)), count = 0
  for first in print_in(depths) {
    if unseen.has(first) { count += 1 }
    var waiting: List<Hole> = [first]
    while waiting.pop() is some(hole) {
      if not unseen.has(hole) { continue }
      _ = unseen.swap_remove(hole)
      waiting.extend(neighbors(hole))
    }
  }

  count
}

// What Press letters makes of the text in the box, on a flat board.
fn pressed_at(tab: BrowserTab, size: Int, turn: Int) -> List<Int> {
  roll(tab, "Roll flat")
  tab.type("Size", "{size}")
  tab.type("Turn", "{turn}")
  tab.click("Press letters")
  wait(600ms)
  expect tab.value("Size") == "{size}" and tab.value("Turn") == "{turn}"
  depths_now(tab)
}

test "Enter shrinks a greeting that's too wide until all its letters are on the pins" {
  set_time_limit(2m)
  tab = open_board()
  tab.type("Size", "150")
  tab.type("Letters to press", "HAPPY BIRTHDAY")
  tab.press("enter")
  wait(600ms)
  depths = all_depths(tab)
  expect letter_count(depths) == 13 and not reaches_rim(depths)
  expect 86.0 <= extent_of(depths).x <= 93.0 and tab.value("Size") == "150"
  expect pressed_at(tab, 200, 0) == depths
}

test "Press letters shrinks a word that's turned until it's whole" {
  set_time_limit(2m)
  tab = open_board()
  downward = pressed_at(tab, 100, 90)
  expect letter_count(downward) == 5 and not reaches_rim(downward)
  expect 56.0 <= extent_of(downward).y <= 63.0
  slanting = pressed_at(tab, 200, 45)
  expect letter_count(slanting) == 5 and not reaches_rim(slanting)
  expect extent_of(slanting).y >= 52.0 and extent_of(slanting, turn: 45).y < 16.0
}

test "Press letters fits the text from in front just as it does from behind" {
  set_time_limit(2m)
  tab = open_tall_board("Fingertip")
  tab.type("Letters to press", "Congratulations Tom")
  raised = pressed_at(tab, 200, -30)
  roll(tab, "Roll all out")
  tab.click("In front")
  tab.click("Press letters")
  wait(600ms)
  expect depths_now(tab) == raised.map(depth => 100 - depth)
}

test "Press letters leaves text that fits just as Space presses it in the middle" {
  set_time_limit(2m)
  (text, size, turn, about) = each(
    ("NEIGH", 100, 0, point(85.0, 17.0)),
    ("NEIGH", 50, 90, point(9.0, 42.0)),
    ("I", 150, 0, point(13.0, 47.0)),
  )

  tab = open_board()
  tab.type("Letters to press", text)
  tab.type("Size", "{size}")
  tab.type("Turn", "{turn}")
  tab.press_in(css(canvas), "space")
  wait(600ms)
  aimed = depths_now(tab)
  expect pressed_at(tab, size, turn) == aimed and (extent_of(aimed) - about).length() < 1.5
}

test "letters that the player aims keep the Size shown, and may overhang" {
  set_time_limit(2m)
  tab = open_board()
  tab.type("Size", "200")
  tab.click("Letters")
  press_at(tab, 0.0, 0.0)
  depths = all_depths(tab)

  // The N and the H are off the sides.
  expect letter_count(depths) == 3 and extent_of(depths).y.is_near(36.0, 1.5)
}

// A clear rim isn't enough, since a whole letter can miss the board. So each print is measured
// against the one at 100%, which is itself only known to a pitch.
test "at any Size and Turn, Press letters prints the whole text, as large as its room allows" {
  set_time_limit(6m)
  (text, seed) = each(("NEIGH", 1), ("L", 2), ("THE HERD FEED BELOW", 3))
  tab = open_board()
  tab.type("Letters to press", text)
  natural = extent_of(pressed_at(tab, 100, 0)) + point(0.5, 0.5)
  var rng = random.new(seed)
  for _ in 0..5 {
    (size, turn) = (50 + 10 * rng.below(16), 15 * rng.below(25) - 180)
    (sine, cosine) = (F64(turn).to_radians().sin().abs(), F64(turn).to_radians().cos().abs())
    most_across = 92.0 / (natural.x * cosine + natural.y * sine)
    most_down = 62.0 / (natural.x * sine + natural.y * cosine)
    expected = natural * min(F64(size) / 100.0, min(most_across, most_down))

    depths = pressed_at(tab, size, turn)
    extent = extent_of(depths, turn: turn)
    expect not reaches_rim(depths)
    expect extent.x.is_near(expected.x, 2.5) and extent.y.is_near(expected.y, 2.5)
  }
}

test "a greeting makes the same print with full-width, no-break or thin spaces" {
  set_time_limit(3m)
  tab = open_board()
  tab.type("Letters to press", "Good morning Ken")
  ordinary = pressed_at(tab, 100, 0)
  spaces = ["\u{3000}", "\u{a0}", "\u{202f}", "\u{2009}"]
  padded = "\u{3000}Good\u{a0} morning Ken\u{3000}"
  for text in spaces.map(space => "Good{space}morning{space}Ken") + [padded] {
    tab.type("Letters to press", text)
    expect pressed_at(tab, 100, 0) == ordinary
  }

  tab.type("Letters to press", "\u{3000}")
  expect tab.is_disabled("Press letters")
}
