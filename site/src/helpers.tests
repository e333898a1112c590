// Types, steps and questions that the tests share. Places are in pitches from the board's middle.
import json { Json }
import test_tabs { BrowserTab, TestColor, css, open_blank_tab, wait }
import ./board { Depth }
import ./camera { Camera, head_height, picture_width }
import ./cast { Cast }
import ./cast_store { key_of, text_of }
import ./forces { Tilt }
import ./holes { Hole, columns, hole_count, hole_near, position, rows }
import ./point { Point, distance, point, turned }
import ./shelf { Place, Placed }

// Any Size and any Turn that the page can show.
pub type Percent = Int where 50 <= it <= 200
pub type Degrees = Int where -180 <= it <= 180

pub const canvas = "#board"

// Painting is slow with no GPU, so the tests take few frames. The toy ticks just as often.
pub fn open_page() -> BrowserTab {
  tab = open_blank_tab()
  tab.set_frame_rate(10)
  tab.visit("/")
  tab
}

// Opens the page, and rolls away the hoofprints that it starts with.
pub fn open_board() -> BrowserTab {
  tab = open_page()
  roll(tab, "Roll flat")
  tab
}

// The same, with this thing chosen, in a window that has room for every control.
pub fn open_tall_board(thing: Str) -> BrowserTab {
  tab = open_board()
  tab.resize(1280, 1000)
  tab.click(thing)
  tab
}

// The pixel of the canvas that shows a place.
pub fn pixel_of(tab: BrowserTab, place: Point, depth: Depth = 0, tilt: Tilt = 0) -> Point {
  spot = Camera(tilt).project(place, head_height(depth))
  point(spot.x, spot.y) * (tab.bounding_box(css(canvas)).width / picture_width)
}

pub fn point_at(tab: BrowserTab, x: F64, y: F64, depth: Depth = 0) {
  pixel = pixel_of(tab, point(x, y), depth: depth)
  tab.point_at(css(canvas), pixel.x, pixel.y)
}

pub fn press_at(tab: BrowserTab, x: F64, y: F64, depth: Depth = 0) {
  point_at(tab, x, y, depth: depth)
  tab.pointer_down()
  tab.pointer_up()
  wait(600ms)
}

// What the player presses with.
pub type Grip = mouse | space | finger

// The pixel that aims at a place, from the side that's chosen.
pub fn aim_for(tab: BrowserTab, place: Point) -> Point {
  is_behind = tab.attribute("Behind", "aria-pressed") == "true"
  pixel_of(tab, place, depth: if is_behind { 0 } else { 100 })
}

pub fn hover_over(tab: BrowserTab, place: Point) {
  pixel = aim_for(tab, place)
  tab.point_at(css(canvas), pixel.x, pixel.y)
}

// Takes hold of the chosen object at a place, which the mouse points out for Space.
pub fn hold_at(tab: BrowserTab, grip: Grip, place: Point) {
  if grip == :finger {
    pixel = aim_for(tab, place)
    return tab.finger_down(css(canvas), pixel.x, pixel.y)
  }

  hover_over(tab, place)
  if grip == :mouse { tab.pointer_down() } else { hold_space(tab) }
}

// Holds it until it's right in. Space needs no mouse for this, since the aim starts in the middle.
pub fn hold_at_middle(tab: BrowserTab, grip: Grip) {
  if grip == :space { hold_space(tab) } else { hold_at(tab, grip, point(0.0, 0.0)) }
  wait(300ms)
}

fn hold_space(tab: BrowserTab) {
  tab.focus(css(canvas))
  tab.key_down("space")
}

// The usual pause is long enough for the object to come out.
pub fn release(tab: BrowserTab, grip: Grip, pause: Duration = 800ms) {
  match grip {
    :mouse => tab.pointer_up()
    :space => tab.key_up("space")
    :finger => tab.finger_up()
  }

  wait(pause)
}

pub fn press_times(tab: BrowserTab, key: Str, times: Int) {
  for _ in 0..times { tab.press(key) }
}

// Where a slider's knob is when the page opens. It's 16 pixels wide.
pub fn knob_of(tab: BrowserTab, slider: Str) -> Point {
  box = tab.bounding_box(slider)
  part = if slider == "Size" { 1.0 / 3.0 } else { 0.5 }
  point(8.0 + (box.width - 16.0) * part, box.height / 2.0)
}

// Puts a finger on a pixel of the target, slides it 60 to the right, 3 at a time, and lifts it.
pub fn slide_right(tab: BrowserTab, target: Str, from: Point) {
  tab.finger_down(target, from.x, from.y)
  for across in 3..=60 by 3 { tab.finger_move(target, from.x + F64(across), from.y) }
  tab.finger_up()
}

// The figure that the page gives for how many pins are out.
pub fn standing(tab: BrowserTab) -> Int {
  tab.texts(css("#standing strong"))[0].replace(",", "").to_int() else panic("it isn't a number")
}

// The depth of each pin in the cutaway's row, from left to right.
pub fn row_depths(tab: BrowserTab) -> List<Int> {
  path = tab.attribute(css(".heads"), "d") else panic("the cutaway has a path for the heads")
  path.split('M').list()[1..].map(head => {
    -(head.replace("v0", "").words().list()[1].to_int() else panic("it isn't a number"))
  })
}

// The depth of the pin in each hole. It brings up each row in the cutaway by pointing at it, for
// which the object has to be behind.
pub fn all_depths(tab: BrowserTab, tilt: Tilt = 0) -> List<Int> {
  var depths = List<Int>()
  for row in 0..rows {
    pixel = pixel_of(tab, point(0.0, position(row * columns).y), tilt: tilt)
    tab.point_at(css(canvas), pixel.x, pixel.y)
    if not tab.has_text(css("figcaption"), "Row {row + 1} of") { panic("it's the wrong row") }
    depths.append(row_depths(tab))
  }

  depths
}

data Record { depths: List<Int> }
Record is Json

// The depth of the pin in each hole, read from a cast that's then removed. It's quick, and leaves
// the aim and the focus alone. Some pin has to be out, and the shelf has to be empty.
pub fn depths_now(tab: BrowserTab) -> List<Int> {
  tab.press("c")
  [key] = tab.stored_keys(:unsent) else panic("there's just one cast")
  text = tab.stored(:unsent, key) else panic("it's stored")
  tab.store(:unsent, key, none)
  (json.try_decode<Record>(text) else panic("it has depths")).depths
}

pub fn depth_near(depths: [Int], x: F64, y: F64) -> Int { depths[hole_near(point(x, y))] }

// The depths of the pins that are from `near` to `far` pitches from a place.
pub fn ring(depths: [Int], place: Point, near: F64, far: F64 = 200.0) -> List<Int> {
  holes = List.filled_by(depths.size, hole => hole)
  holes.filter(hole => near <= distance(position(hole), place) <= far).map(hole => depths[hole])
}

// The holes whose pins are deeper than 50.
pub fn print_in(depths: [Int]) -> List<Hole> {
  List.filled_by(hole_count, hole => Hole(hole)).filter(hole => depths[hole] > 50)
}

// How wide and high a print is, along the sides of a rectangle that's turned this far.
pub fn extent_of(depths: [Int], turn: Int = 0) -> Point {
  places = print_in(depths).map(hole => turned(position(hole), -F64(turn).to_radians()))
  var low = places[0], high = places[0]
  for place in places { (low, high) = (low.min(place), high.max(place)) }
  high - low
}

pub fn is_object_in(tab: BrowserTab) -> Bool { tab.attribute(css(".object"), "d") != "" }

// The columns, counted from 0, in which the cutaway shows the object.
pub fn object_columns(tab: BrowserTab) -> List<Int> {
  path = tab.attribute(css(".object"), "d") else panic("the cutaway has a path for the object")
  path.split('M').list()[1..].map(part => {
    (part.cut(' ').0.to_int() else panic("it isn't a number")) / 10
  })
}

// The average color of a patch about a pin wide, where a pin at this place and depth is drawn.
pub fn color_near(tab: BrowserTab, x: F64, y: F64, depth: Depth, tilt: Tilt = 0) -> TestColor {
  pixel = pixel_of(tab, point(x, y), depth: depth, tilt: tilt)
  colors = List.filled_by(16, i => {
    tab.color_at(css(canvas), pixel.x + F64(i % 4 * 2 - 3), pixel.y + F64(i / 4 * 2 - 3))
  })

  TestColor {
    r: colors.sum(color => color.r) / 16,
    g: colors.sum(color => color.g) / 16,
    b: colors.sum(color => color.b) / 16,
  }
}

// The flat reads up to about 80, and pins that stand out read from about 115.
pub fn looks_raised(tab: BrowserTab, x: F64, y: F64, tilt: Tilt = 0) -> Bool {
  color_near(tab, x, y, 90, tilt: tilt).g > 98
}

// Whether the flat pins there have the color of the aiming marks, or of brass.
pub fn looks_amber(tab: BrowserTab, x: F64, y: F64) -> Bool {
  color = color_near(tab, x, y, 0)
  color.r > color.b + 30
}

// Clicks one of the two buttons that roll the board, and waits until the roll is over.
pub fn roll(tab: BrowserTab, button: Str) {
  tab.click(button)
  wait(1s)
}

// The places on the shelf that have a cast.
pub fn cast_names(tab: BrowserTab) -> List<Text> { tab.texts(css(".shelf button:enabled")) }

pub fn chosen(tab: BrowserTab) -> List<Text> {
  tab.texts(css(".drawer [aria-pressed=true], .shelf [aria-pressed=true]"))
}

// The newest toast comes first, and ends with the button that dismisses it.
pub fn last_message(tab: BrowserTab) -> Text {
  (tab.texts(css(".toast")).first() else "").replace(" ×", "")
}

pub fn discard(tab: BrowserTab, name: Str) {
  tab.click(name)
  tab.click("Throw away")
  tab.click("Throw it away")
}

// A cast that has the pins within 5 of the middle at one depth, and the rest at 0.
pub fn disk(height: Depth) -> Cast {
  depths = List.filled_by(hole_count, hole => {
    if position(hole).length() <= 5.0 { height } else { Depth(0) }
  })

  Cast.of(depths) else panic("no pin is out")
}

// Stores a cast as another tab would.
pub fn store_cast(tab: BrowserTab, cast: Cast, place: Place, is_heard: Bool = true) {
  tab.store(:unsent, key_of(cast), text_of(Placed { cast, place }), is_heard: is_heard)
}
