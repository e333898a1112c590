import test_tabs { BoundingBox, BrowserTab, TestColor, becomes_true, css, wait }
import ./helpers {
  canvas, color_near, disk, looks_amber, looks_raised, open_board, point_at, press_at, standing,
  store_cast,
}

with test_tabs

test "hovering marks where the print would go without moving a pin, until the pointer leaves" {
  set_time_limit(2m)
  tab = open_board()
  point_at(tab, 20.0, 0.0)
  wait(200ms)
  expect looks_amber(tab, 20.0, -12.0) and not looks_amber(tab, 20.0, -18.0) and standing(tab) == 0
  tab.hover("Paw")
  wait(200ms)
  expect not looks_amber(tab, 20.0, -12.0)
}

test "an object that's held is marked if it's in front, and not if it's behind" {
  set_time_limit(2m)
  tab = open_board()
  for (side, depth) in [("In front", 100), ("Behind", 0)] {
    tab.click(side)
    point_at(tab, 20.0, 0.0, depth: depth)
    tab.pointer_down()
    wait(400ms)
    wall = color_near(tab, 20.0, -12.0, 100 - depth)
    expect (wall.r > wall.b + 30) == (side == "In front")
    tab.pointer_up()
    wait(400ms)
  }
}

test "a cast is marked where it's aimed, and where it's held in front, however shallow it is" {
  set_time_limit(2m)
  tab = open_board()
  store_cast(tab, disk(3), 0)
  tab.click("Cast 1")
  point_at(tab, 20.0, 0.0)
  wait(200ms)
  expect looks_amber(tab, 20.0, 0.0) and not looks_amber(tab, 20.0, -8.0)
  tab.click("In front")
  point_at(tab, -20.0, 0.0, depth: 100)
  tab.pointer_down()
  wait(400ms)
  expect looks_amber(tab, -20.0, 0.0) and not looks_amber(tab, -20.0, -8.0)
}

test "a new print isn't covered by marks when the mouse trembles" {
  set_time_limit(2m)
  tab = open_board()
  press_at(tab, 20.0, 0.0)
  point_at(tab, 20.5, 0.0)
  wait(200ms)
  expect not looks_amber(tab, 22.0, 2.0) and tab.count(css(".on-frame")) == 0
  point_at(tab, 24.0, 0.0)
  wait(200ms)
  expect looks_amber(tab, 24.0, 2.0)
  point_at(tab, 24.0, 35.5)
  expect tab.count(css(".on-frame")) == 1
}

fn colors_across(tab: BrowserTab) -> List<TestColor> {
  List.filled_by(300, i => tab.color_at(css(canvas), 150.0 + F64(i) * 2.0, 200.0 + F64(i) * 0.7))
}

test "a picture that was painted a part at a time is the same as one painted whole" {
  set_time_limit(2m)
  tab = open_board()
  press_at(tab, -15.0, -5.0)
  tab.click("Starfish")
  press_at(tab, 10.0, 5.0)
  point_at(tab, -10.0, 0.0)
  wait(200ms)
  tab.hover("Brass")
  wait(200ms)
  in_parts = colors_across(tab)
  for finish in ["Brass", "Steel"] {
    tab.click(finish)
    wait(200ms)
  }

  // The browser may round an edge differently when it's clipped.
  for i, whole in colors_across(tab) { expect (whole.g - in_parts[i].g).abs() <= 8 }
}

test "brass pins are yellow, and tempered ones go from blue to straw as they come out" {
  set_time_limit(2m)
  tab = open_board()
  press_at(tab, 0.0, 0.0)
  expect not looks_amber(tab, -30.0, 0.0)
  tab.click("Brass")
  wait(200ms)
  expect looks_amber(tab, -30.0, 0.0)
  tab.click("Tempered")
  wait(200ms)
  (flat, wall) = (color_near(tab, -30.0, 0.0, 0), color_near(tab, 0.0, -12.0, 100))
  expect flat.b > flat.r + 30 and wall.r > wall.b + 30
}

test "the page fits a phone, and a press there still lands under the finger" {
  set_time_limit(2m)
  tab = open_board()
  tab.resize(360, 740)
  wait(200ms)
  expect not tab.overflows_horizontally(css("html"))
  expect tab.bounding_box(css(canvas)).width == 360.0
  tab.click("Rolling pin")
  press_at(tab, 25.0, 0.0)
  expect looks_raised(tab, 25.0, 10.0) and not looks_raised(tab, 10.0, 10.0)
}

test "the cutaway follows the pointer, and shows the object for as long as it's held" {
  set_time_limit(2m)
  tab = open_board()
  tab.click("Fingertip")

  // This is the hole in row 11, column 21.
  point_at(tab, -27.75, -23.38)
  expect tab.texts(css("figcaption")) == ["Row 11 of 75 from the side, front upward"]
  tab.pointer_down()
  wait(400ms)
  expect (tab.attribute(css(".heads"), "d") else "").contains("M205 -100v0")
  expect (tab.attribute(css(".object"), "d") else "").contains("M200 144V24h10")
  tab.pointer_up()
  wait(400ms)
  expect (tab.attribute(css(".heads"), "d") else "").contains("M205 -100v0")
  expect tab.attribute(css(".object"), "d") == ""
}

test "a saved picture is a PNG as large as the canvas" {
  set_time_limit(2m)
  tab = open_board()
  tab.click("Save a picture")
  expect becomes_true(5s, () => tab.downloads().size == 1)
  file = tab.downloads()[0]
  expect file.name == "pin-board.png" and file.body[1..4] == "PNG".bytes
  expect "{file.body.be32(16) else 0}" == tab.attribute(css(canvas), "width")
}

test "the board stays put under a press that lengthens the count of pins" {
  set_time_limit(2m)
  tab = open_board()
  tab.resize(940, 600)
  before = tab.bounding_box(css(canvas))
  tab.type("Size", "200")
  press_at(tab, 0.0, 0.0)
  expect standing(tab) > 1000 and tab.bounding_box(css(canvas)) == before
}

// Where the board is in each of many windows, from a phone's to a laptop's.
fn places_of_board(tab: BrowserTab) -> List<(Int, Int, BoundingBox)> {
  var places = List<(Int, Int, BoundingBox)>()
  for height in [320, 490, 600] {
    for width in 320..1100 by 60 {
      tab.resize(width, height)
      places.push((width, height, tab.bounding_box(css(canvas))))
    }
  }

  tab.resize(1280, 800)
  places
}

// The steps bring up each of the hints, and the longest figures.
test "the board's place and size depend on the window, and on nothing that the player does" {
  set_time_limit(4m)
  tab = open_board()
  places = places_of_board(tab)
  for step in 0..4 {
    match step {
      0 => tab.click("In front")
      1 => tab.click("Roll all out")
      2 => {
        tab.click("Behind")
        tab.type("Tilt", "60")
      }
      else => tab.type("Letters to press", "")
    }

    wait(1s)
    for i, place in places_of_board(tab) { expect place == places[i] }
  }
}

test "the board is still there when a laptop's window is zoomed to 400%" {
  set_time_limit(2m)
  tab = open_board()
  tab.resize(320, 200, pixel_ratio: 4.0)
  expect tab.is_visible(css(canvas)) and tab.bounding_box(css(canvas)).width > 200.0
}

test "the board is big enough to play on in every window" {
  set_time_limit(4m)
  for (width, _, box) in places_of_board(open_board()) {
    expect 280.0 <= box.width and 0.0 <= box.x and box.x + box.width <= F64(width)
  }
}
