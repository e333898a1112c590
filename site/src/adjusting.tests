// Sizing and turning an object while it's held.
import test_tabs { BrowserTab, css, wait }
import ./helpers {
  Grip, all_depths, chosen, depth_near, depths_now, extent_of, hold_at, hold_at_middle,
  is_object_in, knob_of, looks_amber, object_columns, open_board, open_tall_board, point_at,
  press_at, press_times, release, ring, roll, row_depths, slide_right, standing,
}
import ./holes { columns, position }
import ./point { point }

with test_tabs

const middle = point(0.0, 0.0)

// Whether the board has a fingertip's print at 200% in the middle, and nothing else.
fn is_swollen_fingertip(depths: [Int]) -> Bool {
  ring(depths, middle, 0.0, far: 4.5).all(depth => depth > 50)
    and ring(depths, middle, 7.0).all(depth => depth == 0)
}

test "a held fingertip swells, whether the mouse or Space holds it" {
  set_time_limit(4m)
  grip = each(Grip.mouse, Grip.space)
  tab = open_board()
  tab.click("Fingertip")
  hold_at_middle(tab, grip)
  expect ring(depths_now(tab), middle, 4.0).all(depth => depth == 0)

  // It's 5.4 pitches across at 100%.
  expect object_columns(tab).size == 5
  press_times(tab, "d", 10)
  wait(100ms)
  expect object_columns(tab).size > 5
  wait(900ms)
  expect object_columns(tab).size == 11 and is_swollen_fingertip(depths_now(tab))
}

test "a held fingertip that's shrunk leaves its wide print, and draws a thin line" {
  set_time_limit(2m)
  tab = open_board()
  tab.click("Fingertip")
  tab.type("Size", "200")
  point_at(tab, -20.0, 0.0)
  tab.pointer_down()
  wait(300ms)
  press_times(tab, "a", 15)
  wait(1s)
  expect row_depths(tab)[23..=31].all(depth => depth > 50)
  point_at(tab, 20.0, 0.0)
  release(tab, :mouse)
  depths = all_depths(tab)
  expect ring(depths, point(-20.0, 0.0), 0.0, far: 4.5).all(depth => depth > 50)
  expect depth_near(depths, 20.0, 0.0) > 50
  for hole, depth in depths {
    if position(hole).x > 0.0 and position(hole).y.abs() > 3.0 { expect depth == 0 }
  }
}

test "a held rolling pin turns to lie along the middle row, and sweeps two quarters" {
  set_time_limit(2m)
  tab = open_board()
  tab.click("Rolling pin")
  hold_at_middle(tab, :mouse)
  expect object_columns(tab).size < 12
  press_times(tab, "e", 6)
  wait(1s)
  expect tab.has_text(css("figcaption"), "Row 38 of") and object_columns(tab).size > 54
  for column, depth in row_depths(tab) {
    if position(37 * columns + column).x.abs() <= 16.0 { expect depth == 100 }
  }

  release(tab, :mouse)
  depths = all_depths(tab)
  expect ring(depths, middle, 31.0).all(depth => depth == 0)
  expect depth_near(depths, 11.0, -11.0) == 100 and depth_near(depths, 11.0, 11.0) == 0
}

test "a fingertip that's let go at once still carves at the size that was shown" {
  set_time_limit(2m)
  tab = open_board()
  roll(tab, "Roll all out")
  tab.click("In front")
  tab.click("Fingertip")
  point_at(tab, 0.0, 0.0, depth: 100)
  tab.pointer_down()
  press_times(tab, "d", 10)
  release(tab, :mouse)
  tab.click("Behind")
  expect is_swollen_fingertip(all_depths(tab).map(depth => 100 - depth))
}

test "a change after letting go is for the next press" {
  set_time_limit(2m)
  tab = open_board()
  tab.click("Fingertip")
  point_at(tab, 0.0, 0.0)
  tab.pointer_down()
  tab.pointer_up()
  press_times(tab, "d", 10)
  wait(100ms)
  expect is_object_in(tab)
  wait(700ms)
  first = all_depths(tab)
  expect depth_near(first, 0.0, 0.0) == 100 and ring(first, middle, 4.0).all(depth => depth == 0)
  press_at(tab, 30.0, 0.0)
  expect ring(all_depths(tab), point(30.0, 0.0), 0.0, far: 4.5).all(depth => depth > 50)
}

test "a held cast turns about its middle" {
  set_time_limit(2m)
  tab = open_board()
  tab.click("Fingertip")
  for y in [-20.0, 20.0] { press_at(tab, 0.0, y) }
  tab.press("c")
  roll(tab, "Roll flat")
  tab.click("Cast 1")
  hold_at_middle(tab, :mouse)
  press_times(tab, "q", 6)
  release(tab, :mouse)
  depths = all_depths(tab)
  expect depth_near(depths, -20.0, 0.0) > 50 and depth_near(depths, 20.0, 0.0) > 50
  expect ring(depths, middle, 27.0).all(depth => depth == 0)
  expect depth_near(depths, -14.0, -14.0) > 50 and depth_near(depths, 14.0, -14.0) == 0
}

test "E turns it clockwise and Q the other way, also where Turn comes round" {
  set_time_limit(2m)
  (start, key, end, right) = each(("180", "e", "-90", 1.0), ("-180", "q", "90", -1.0))
  tab = open_board()
  tab.click("Rolling pin")
  tab.type("Turn", start)
  hold_at_middle(tab, :mouse)
  press_times(tab, key, 6)
  release(tab, :mouse)
  depths = all_depths(tab)
  expect tab.value("Turn") == end and depth_near(depths, 11.0 * right, -11.0) == 100
  expect depth_near(depths, -11.0 * right, -11.0) == 0
}

test "a roll and Put back go on as they began" {
  set_time_limit(2m)
  tab = open_board()
  press_at(tab, 0.0, 0.0)
  hoof = all_depths(tab)
  tab.press("c")
  tab.click("Roll all out")
  wait(200ms)
  for key in ["a", "e"] { press_times(tab, key, 3) }
  wait(1s)
  expect all_depths(tab) == List.filled(7200, 100)
  tab.click("Cast 1")
  tab.click("Put back")
  for key in ["d", "q"] {
    wait(1200ms)
    expect is_object_in(tab)
    press_times(tab, key, 5)
  }

  wait(2s)
  expect all_depths(tab) == hoof
}

// `part` is how far across the target the finger goes down.
fn second_finger_down(tab: BrowserTab, target: Str, part: F64 = 0.5) {
  box = tab.bounding_box(target)
  tab.finger_down(target, box.width * part, box.height / 2.0, finger: 2)
}

fn slide_second_finger(tab: BrowserTab, slider: Str, from: F64, to: F64) {
  box = tab.bounding_box(slider)
  second_finger_down(tab, slider, part: from)
  for part in [(from + to) / 2.0, to] {
    tab.finger_move(slider, box.width * part, box.height / 2.0, finger: 2)
  }

  tab.finger_up(finger: 2)
}

test "a second finger sizes the held object, but its choice of another waits for the next press" {
  set_time_limit(2m)
  tab = open_board()
  tab.click("Fingertip")
  hold_at_middle(tab, :finger)
  tab.press("f")
  second_finger_down(tab, "Face")
  tab.finger_up(finger: 2)
  expect chosen(tab) == ["Face"]
  slide_second_finger(tab, "Size", 0.33, 1.0)
  wait(1s)
  expect tab.value("Size") == "200" and object_columns(tab).size == 11
  expect is_swollen_fingertip(depths_now(tab))
  release(tab, :finger, pause: 300ms)

  // The Face is 84 pitches wide at 200%, and carves the fingertip's print down.
  hold_at_middle(tab, :finger)
  expect object_columns(tab).size > 75 and row_depths(tab).all(depth => depth < 50)
}

test "a second finger chooses a cast, and the object that's held stays as it is" {
  set_time_limit(2m)
  tab = open_tall_board("Hoof")
  press_at(tab, -25.0, 0.0)
  tab.press("c")
  tab.click("Fingertip")
  hold_at(tab, :finger, point(25.0, 0.0))
  wait(300ms)
  (count, held) = (standing(tab), object_columns(tab))
  second_finger_down(tab, "Cast 1")
  tab.finger_up(finger: 2)
  wait(1s)
  expect chosen(tab) == ["Cast 1"] and standing(tab) == count
  expect is_object_in(tab) and object_columns(tab) == held
}

test "a finger chooses another thing and slides Size while the mouse holds the object" {
  set_time_limit(2m)
  tab = open_tall_board("Fingertip")
  hold_at_middle(tab, :mouse)
  tab.tap("Face")
  slide_right(tab, "Size", knob_of(tab, "Size"))
  wait(1s)
  expect chosen(tab) == ["Face"] and tab.texts(css("output[for=size]")) == ["160%"]
  expect is_object_in(tab)
  release(tab, :mouse)
  depths = depths_now(tab)
  extent = extent_of(depths)
  expect 6.0 <= extent.x <= 9.0 and 6.0 <= extent.y <= 9.0
  expect ring(depths, middle, 0.0, far: 3.0).all(depth => depth > 50)
  expect ring(depths, middle, 4.5).all(depth => depth <= 50)
}

// The browser makes no click while two fingers are down, and gives a lone one some slack.
test "while the mouse holds the object, a finger is a second one to the drawer but not to a slider" {
  set_time_limit(2m)
  tab = open_tall_board("Fingertip")
  hold_at_middle(tab, :mouse)
  knob = knob_of(tab, "Size")
  tab.finger_down("Size", knob.x, knob.y)
  tab.finger_move("Size", knob.x + 9.0, knob.y)
  expect tab.value("Size") == "100"
  second_finger_down(tab, "Face")
  tab.finger_up(finger: 2)
  expect chosen(tab) == ["Face"] and is_object_in(tab)
}

test "a second finger that slides off a compartment doesn't choose it" {
  set_time_limit(2m)
  tab = open_board()
  hold_at_middle(tab, :finger)
  slide_second_finger(tab, "Face", 0.5, 1.6)
  expect chosen(tab) == ["Hoof"] and is_object_in(tab)
}

test "a finger on Turn turns the object that a finger or Space is holding" {
  set_time_limit(2m)
  grip = each(Grip.finger, Grip.space)
  tab = open_board()
  tab.click("Rolling pin")
  hold_at_middle(tab, grip)
  slide_second_finger(tab, "Turn", 0.5, 0.27)
  wait(1s)
  expect tab.value("Turn") == "-90" and object_columns(tab).size > 54
}

test "letters that are sized and turned as they're dragged end as a new press of them would be" {
  set_time_limit(2m)
  tab = open_board()
  tab.click("Letters")
  point_at(tab, -20.0, 0.0)
  tab.pointer_down()
  for x in [-15.0, -10.0, -5.0, 0.0] {
    point_at(tab, x, 0.0)
    for key in ["a", "q"] { tab.press(key) }
    wait(100ms)
  }

  wait(900ms)
  outline = tab.attribute(css(".object"), "d")
  release(tab, :mouse)
  hold_at_middle(tab, :mouse)
  expect [tab.value("Size"), tab.value("Turn")] == ["60", "-60"]
  expect is_object_in(tab) and tab.attribute(css(".object"), "d") == outline
}

test "the marks of an object that's held in front turn with it" {
  set_time_limit(2m)
  tab = open_board()
  tab.click("Rolling pin")
  tab.click("In front")
  hold_at_middle(tab, :space)
  expect looks_amber(tab, 0.0, -14.0) and not looks_amber(tab, 14.0, 0.0)
  press_times(tab, "e", 6)
  wait(1s)
  expect looks_amber(tab, 14.0, 0.0) and not looks_amber(tab, 0.0, -14.0)
}

test "a key that goes on repeating at the limit doesn't hold the object back" {
  set_time_limit(2m)
  tab = open_board()
  tab.click("Fingertip")
  hold_at_middle(tab, :mouse)
  press_times(tab, "d", 10)
  var outlines = List<Text?>()
  for _ in 0..10 {
    wait(100ms)
    tab.press("d")
    outlines.push(tab.attribute(css(".object"), "d"))
  }

  expect object_columns(tab).size == 11 and outlines[1..].all(it => it == outlines[9])
}

test "Press letters goes on as it began, and so does a roll that takes the object from the player" {
  set_time_limit(2m)
  tab = open_board()
  tab.click("Press letters")
  wait(600ms)
  greeting = all_depths(tab)
  hold_at_middle(tab, :mouse)
  tab.press("shift+r")
  press_times(tab, "a", 5)
  release(tab, :mouse)
  expect standing(tab) == 0
  tab.type("Size", "100")
  tab.click("Press letters")
  for key in ["d", "e"] { press_times(tab, key, 3) }
  wait(600ms)
  expect all_depths(tab) == greeting
}
