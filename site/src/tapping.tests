// Where T taps, while an object is held and after it's let go.
import test_tabs { BrowserTab, css, wait }
import ./helpers { canvas, depths_now, open_board, pixel_of, roll }
import ./holes { hole_count, position }
import ./point { Point, distance, point }

with test_tabs

type Grip = mouse | space | finger

const corner = point(-40.0, 28.0)

fn open_slab(side: Str) -> BrowserTab {
  tab = open_board()
  roll(tab, "Roll all out")
  tab.click("Fingertip")
  tab.click(side)
  tab
}

// The pixel that aims at a place, from the side that's chosen.
fn aim_for(tab: BrowserTab, place: Point) -> Point {
  pixel_of(
    tab,
    place,
    depth: if tab.attribute("Behind", "aria-pressed") == "true" { 0 } else { 100 },
  )
}

fn hover_over(tab: BrowserTab, place: Point) {
  pixel = aim_for(tab, place)
  tab.point_at(css(canvas), pixel.x, pixel.y)
}

fn hold_at(tab: BrowserTab, grip: Grip, place: Point) {
  if grip == :finger {
    pixel = aim_for(tab, place)
    return tab.finger_down(css(canvas), pixel.x, pixel.y)
  }

  hover_over(tab, place)
  tab.focus(css(canvas))
  if grip == :mouse { tab.pointer_down() } else { tab.key_down("space") }
}

fn release(tab: BrowserTab, grip: Grip) {
  match grip {
    :mouse => tab.pointer_up()
    :space => tab.key_up("space")
    :finger => tab.finger_up()
  }
}

// Presses T after a second, and gives the places of the pins that slip in a fifth of a second.
fn shaken_by_t(tab: BrowserTab) -> List<Point> {
  wait(1s)
  before = depths_now(tab)
  tab.press("t")
  wait(200ms)
  after = depths_now(tab)
  holes = List.filled_by(hole_count, hole => hole)
  holes.filter(hole => after[hole] != before[hole]).map(hole => position(hole))
}

fn is_around(shaken: [Point], place: Point) -> Bool {
  shaken.any(it => distance(it, place) <= 15.0) and shaken.all(it => distance(it, place) <= 45.0)
}

test "T taps where the object is held, from either side, and still does once it's let go" {
  set_time_limit(4m)
  (grip, side) = (each(Grip.mouse, Grip.space), each("In front", "Behind"))
  tab = open_slab(side)
  hold_at(tab, grip, corner)
  expect is_around(shaken_by_t(tab), corner)
  release(tab, grip)
  expect is_around(shaken_by_t(tab), corner)
}
