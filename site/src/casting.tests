import test_tabs { BrowserTab, css, wait }
import ./helpers {
  all_depths, canvas, cast_names, chosen, is_object_in, last_message, open_board, open_page,
  point_at, press_at, roll, row_depths, standing, discard, disk, store_cast,
}
import ./holes { hole_near, position }
import ./point { Point, distance, point }

with test_tabs

test "C takes a cast, moves no pin, and leaves the chosen object chosen" {
  set_time_limit(2m)
  tab = open_board()
  expect tab.texts(css(".shelf button:disabled"))
    == ["Cast 1", "Cast 2", "Cast 3", "Cast 4", "Cast 5", "Cast 6"]
  tab.click("Paw")
  press_at(tab, 10.0, 0.0)
  relief = all_depths(tab)
  tab.press("c")
  wait(300ms)
  expect cast_names(tab) == ["Cast 1"] and last_message(tab) == "Cast 1 is on the shelf."
  expect chosen(tab) == ["Paw"] and all_depths(tab) == relief
}

test "C in the text box takes no cast, and nor does Ctrl+C, or C that's held down" {
  set_time_limit(2m)
  tab = open_page()
  wait(300ms)
  tab.type("Letters to press", "cC")
  tab.press_in(css(canvas), "ctrl+c")
  expect cast_names(tab).is_empty()
  tab.key_down("c")
  wait(300ms)
  tab.key_repeat("c")
  expect cast_names(tab) == ["Cast 1"]
}

test "taking a cast doesn't interrupt a horse, or an object that's held" {
  set_time_limit(2m)
  tab = open_page()
  wait(300ms)
  tab.click("Take a cast")
  wait(1500ms)
  expect 2400 < standing(tab) < 2800
  tab.focus(css(canvas))
  tab.key_down("space")
  wait(300ms)
  tab.click("Take a cast")
  tab.press("c")
  wait(500ms)
  expect cast_names(tab) == ["Cast 1", "Cast 2"] and is_object_in(tab)
}

test "a cast is pressed wherever it's aimed, from either side" {
  set_time_limit(2m)
  tab = open_board()
  tab.click("Fingertip")
  press_at(tab, -30.0, -20.0)
  tab.click("Take a cast")
  roll(tab, "Roll flat")
  tab.click("Cast 1")
  expect chosen(tab) == ["Cast 1"]
  press_at(tab, 20.0, 10.0)
  printed = all_depths(tab)
  expect printed[hole_near(point(20.0, 10.0))] > 50
  for hole, depth in printed {
    if distance(position(hole), point(20.0, 10.0)) > 7.0 { expect depth == 0 }
  }

  roll(tab, "Roll all out")
  tab.click("In front")
  press_at(tab, 0.0, 0.0, depth: 100)
  tab.click("Behind")
  carved = all_depths(tab)
  expect carved[hole_near(point(0.0, 0.0))] < 50
  for hole, depth in carved {
    if position(hole).length() > 7.0 { expect depth == 100 }
  }
}

test "a cast is turned about the middle of its relief, and isn't mirrored from in front" {
  set_time_limit(2m)
  (side, start) = each(("Behind", 0), ("In front", 100))
  tab = open_board()
  press_at(tab, 0.0, 10.0)
  tab.click("Fingertip")
  press_at(tab, 0.0, -20.0)
  tab.click("Take a cast")
  roll(tab, if start == 0 { "Roll flat" } else { "Roll all out" })
  tab.click("Cast 1")
  tab.click(side)
  tab.type("Turn", "90")
  press_at(tab, 0.0, 0.0, depth: start)
  tab.click("Behind")
  var moved = List<Point>()
  for hole, depth in all_depths(tab) {
    if depth != start { moved.push(position(hole)) }
  }

  (tip, hoof) = (moved.filter(place => place.x > 13.0), moved.filter(place => place.x <= 13.0))
  middle = point(tip.sum(place => place.x), tip.sum(place => place.y)) / F64(tip.size)
  expect distance(middle, point(21.0, 0.0)) < 2.0
  expect hoof.count(place => place.x < 0.0) > hoof.size * 3 / 4
  expect moved.all(place => place.y.abs() <= 17.0)
}

test "a shallow cast makes a shallow print, and rides up by half its height as it's dragged" {
  set_time_limit(2m)
  tab = open_board()
  store_cast(tab, disk(40), 0)
  tab.click("Cast 1")
  point_at(tab, 0.0, 0.0)
  tab.pointer_down()
  wait(400ms)
  expect row_depths(tab)[45..=48] == [40, 40, 40, 40] and is_object_in(tab)
  point_at(tab, 30.0, 0.0)
  tab.pointer_up()
  wait(1s)
  depths = all_depths(tab)
  for hole, depth in depths {
    place = position(hole)
    if place.length() <= 2.0 { expect depth == 40 }
    if distance(place, point(place.x.clamp(0.0, 30.0), 0.0)) <= 2.0 { expect depth >= 20 }
    expect depth <= 60
  }

  expect depths[hole_near(point(15.0, 0.0))] < 30
}

fn press_face_and_hand(tab: BrowserTab) {
  tab.click("Face")
  press_at(tab, -22.0, 0.0)
  tab.click("Hand")
  press_at(tab, 24.0, 0.0)
}

test "Put back restores every pin within five seconds, whatever the board and the settings" {
  set_time_limit(4m)
  tab = open_board()
  press_face_and_hand(tab)
  relief = all_depths(tab)
  tab.press("c")
  expect cast_names(tab) == ["Cast 1"] and chosen(tab) == ["Hand"]
  roll(tab, "Roll all out")
  tab.click("In front")
  tab.click("Send a horse")
  tab.type("Size", "50")
  tab.type("Turn", "45")
  expect tab.is_disabled("Put back") and tab.is_disabled("Throw away")
  tab.click("Cast 1")
  tab.click("Put back")
  wait(1s)
  expect is_object_in(tab)
  wait(3s)
  expect not is_object_in(tab) and tab.attribute("In front", "aria-pressed") == "true"
  expect [tab.value("Size"), tab.value("Turn")] == ["50", "45"]
  tab.click("Behind")
  expect all_depths(tab) == relief

  // The board starts afresh with the horse, but the cast is still there.
  tab.reload()
  wait(1500ms)
  expect 2400 < standing(tab) < 2800 and cast_names(tab) == ["Cast 1"]
  tab.click("Cast 1")
  tab.click("Put back")
  wait(4s)
  expect all_depths(tab) == relief
}

test "Put back leaves a board tilted, and only its loose pins fall" {
  set_time_limit(4m)
  tab = open_board()
  press_face_and_hand(tab)
  relief = all_depths(tab)
  tab.press("c")
  roll(tab, "Roll flat")
  tab.type("Tilt", "-30")
  tab.click("Cast 1")
  tab.click("Put back")
  wait(6s)
  expect tab.value("Tilt") == "-30"
  depths = all_depths(tab, tilt: -30)
  for hole, depth in depths { expect depth <= relief[hole] }
  expect relief.sum() / 2 < depths.sum() < relief.sum()
}

test "a roll cuts Put back short" {
  set_time_limit(2m)
  tab = open_page()
  wait(1500ms)
  tab.press("c")
  tab.click("Cast 1")
  tab.click("Put back")
  wait(300ms)
  tab.click("Roll flat")
  wait(4s)
  expect standing(tab) == 0
}

test "a cast is refused for each reason, and throwing one away makes room in its place" {
  set_time_limit(4m)
  tab = open_board()
  tab.click("Take a cast")
  expect last_message(tab) == "No pin is out, so there's nothing to cast."
  press_at(tab, -30.0, 0.0)
  for _ in 0..2 { tab.click("Take a cast") }
  expect last_message(tab) == "Cast 1 already has exactly this relief."
  for x in -20..=20 by 10 {
    press_at(tab, F64(x), 0.0)
    tab.press("c")
  }

  tab.press("c")
  expect last_message(tab) == "Cast 6 already has exactly this relief."
  press_at(tab, 30.0, 0.0)
  tab.press("c")
  expect last_message(tab) == "The shelf is full. Throw a cast away first."
  tab.click("Cast 3")
  tab.click("Throw away")
  expect tab.has_text(css("dialog"), "Throw Cast 3 away?")
  tab.click("Keep it")
  expect cast_names(tab).size == 6 and chosen(tab) == ["Cast 3"]
  discard(tab, "Cast 3")
  expect cast_names(tab) == ["Cast 1", "Cast 2", "Cast 4", "Cast 5", "Cast 6"]
  expect chosen(tab) == ["Hoof"] and tab.is_disabled("Put back") and tab.is_focused("Take a cast")
  tab.press("enter")
  expect last_message(tab) == "Cast 3 is on the shelf." and cast_names(tab).size == 6
}

test "Put back goes on to its end when its cast is thrown away" {
  set_time_limit(4m)
  tab = open_board()
  press_at(tab, 0.0, 0.0)
  relief = all_depths(tab)
  tab.press("c")
  roll(tab, "Roll all out")
  tab.click("Cast 1")
  tab.click("Put back")
  wait(500ms)
  discard(tab, "Cast 1")
  expect is_object_in(tab) and cast_names(tab).is_empty()
  wait(3500ms)
  expect all_depths(tab) == relief
  tab.reload()
  expect cast_names(tab).is_empty()
}
