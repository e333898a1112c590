// No button or key may move a pin, except by pressing, tilting or tapping the board.
import test_tabs { BrowserTab, css, wait }
import ./helpers { all_depths, canvas, open_board, press_at, roll, standing }
import ./holes { position }

with test_tabs

type Press = click | space | letters | horse
type Knock = button | key | right_click

const movers: List<Text> = [
  "Tap", "Press letters", "Roll flat", "Roll all out", "Send a horse", "Put back",
]

// A slab that has half fallen, and is still tilted. No new or earlier board looks like it.
fn open_ruin() -> BrowserTab {
  tab = open_board()
  roll(tab, "Roll all out")
  tab.type("Tilt", "-35")
  wait(3s)
  tab
}

// It finds the buttons on the page, so it also tries any that are added.
test "no button or setting moves a pin, apart from those that press or tap" {
  set_time_limit(4m)
  tab = open_ruin()
  (ruin, count) = (all_depths(tab, tilt: -35), standing(tab))

  // The shelf gets a cast to choose. Its empty places can't be clicked.
  tab.press("c")
  wait(3s)
  for label in tab.texts(css("button:not(.shelf :disabled)")) {
    if label.is_empty() or movers.has(label) { continue }
    tab.click(label)
    if label == "Throw away" { tab.click("Throw it away") }
    expect standing(tab) == count
  }

  for tool in 1..=tab.count(css(".tools > button")) {
    tab.click(css(".tools > button:nth-of-type({tool})"))
    if tab.count(css("dialog")) > 0 { tab.click("Close") }
    expect standing(tab) == count
  }

  for (field, value) in [("Size", "200"), ("Turn", "90"), ("Letters to press", "Rest")] {
    tab.type(field, value)
    expect standing(tab) == count
  }

  tab.click("Behind")
  wait(1s)
  expect 2000 < count < 5000 and all_depths(tab) == ruin
}

// These tilt the board too, but never so far as to free another pin.
test "no key moves a pin, apart from those that press or tap" {
  set_time_limit(4m)
  tab = open_ruin()
  (ruin, count) = (all_depths(tab, tilt: -35), standing(tab))
  tab.focus(css(canvas))
  keys =
    "a b c d e f g h i j k l m n o p q r s t u v w x y z left right up down escape backspace delete"
  for key in keys.words() {
    for chord in [Text(key), "shift+{key}"] {
      if chord != "t" and chord != "shift+r" { tab.press(chord) }
    }

    expect standing(tab) == count
  }

  tab.click("Behind")
  wait(1s)
  expect all_depths(tab, tilt: -5) == ruin
}

test "each way to press moves pins only away from its side, and leaves the far ones alone" {
  set_time_limit(4m)
  (side, away) = each(("Behind", 1), ("In front", -1))
  tab = open_ruin()
  tab.type("Tilt", "0")
  tab.type("Size", "70")
  wait(1s)
  var before = all_depths(tab)
  for control in Press.all {
    tab.click(side)
    match control {
      :click => press_at(tab, -25.0, 0.0)
      :space => tab.press_in(css(canvas), "space")
      :letters => tab.click("Press letters")
      :horse => tab.click("Send a horse")
    }

    wait(1200ms)
    tab.click("Behind")
    after = all_depths(tab)
    expect after != before
    for hole, depth in after {
      expect (depth - before[hole]) * away >= 0
      if position(hole).y < -30.0 and position(hole).x.abs() < 5.0 { expect depth == before[hole] }
    }

    before = after
  }
}

test "each way to tap an upright board sends some pins back, and none forward" {
  set_time_limit(4m)
  tab = open_ruin()
  tab.press_in(css(canvas), "u")
  wait(1s)
  var before = all_depths(tab)
  for control in Knock.all {
    match control {
      :button => tab.click("Tap")
      :key => tab.press("t")
      :right_click => tab.right_click(css(canvas))
    }

    wait(1s)
    after = all_depths(tab)
    expect before.sum() / 2 < after.sum() < before.sum()
    for hole, depth in after { expect depth <= before[hole] }
    before = after
  }
}
