// Where T taps, while an object is held and after it's let go.
import random
import test_tabs { BrowserTab, css, wait }
import ./helpers {
  Grip, aim_for, canvas, depths_now, hold_at, hover_over, is_object_in, open_board, release, roll,
}
import ./holes { hole_count, position }
import ./point { Point, distance, point }

with test_tabs

const corner = point(-40.0, 28.0)

fn open_slab(side: Str) -> BrowserTab {
  tab = open_board()
  roll(tab, "Roll all out")
  tab.click("Fingertip")
  tab.click(side)
  tab
}

// Presses T after a second, and gives the places of the pins that slip in a fifth of a second.
fn shaken_by_t(tab: BrowserTab) -> List<Point> {
  wait(1s)
  before = depths_now(tab)
  tab.press("t")
  wait(200ms)
  changed_places(before, depths_now(tab))
}

fn changed_places(before: [Int], after: [Int]) -> List<Point> {
  holes = List.filled_by(hole_count, hole => hole)
  holes.filter(hole => after[hole] != before[hole]).map(hole => position(hole))
}

fn is_around(shaken: [Point], place: Point) -> Bool {
  shaken.any(it => distance(it, place) <= 15.0) and shaken.all(it => distance(it, place) <= 45.0)
}

test "T taps where the object is held, from either side, and still does once it's let go" {
  set_time_limit(4m)
  (grip, side) = (each(Grip.mouse, Grip.space), each("In front", "Behind"))
  tab = open_slab(side)
  hold_at(tab, grip, corner)
  expect is_around(shaken_by_t(tab), corner)
  release(tab, grip, pause: 0s)
  expect is_around(shaken_by_t(tab), corner)
}

// The ring from the top rail doesn't reach the bottom of the board in the time.
fn is_from_top(shaken: [Point]) -> Bool {
  shaken.any(it => it.y < -30.0) and shaken.all(it => it.y < 8.0)
}

// Drags the object 30 pitches across, and gives where it ends.
fn drag_across(tab: BrowserTab, grip: Grip, from: Point) -> Point {
  to = from + point(if from.x < 0.0 { 30.0 } else { -30.0 }, 0.0)
  pixel = aim_for(tab, to)
  match grip {
    :mouse => hover_over(tab, to)
    :finger => tab.finger_move(css(canvas), pixel.x, pixel.y)
    :space => for _ in 0..15 {
      tab.press(if from.x < 0.0 { "right" } else { "left" })
    }
  }

  to
}

type Sequel =
  | settings
  | tremble
  | arrows
  | aim_elsewhere
  | onto_frame
  | off_canvas
  | focus_elsewhere

test "T follows a dragged object, and stays where it was let go until the player moves on" {
  set_time_limit(6m)
  grip = each(Grip.mouse, Grip.space, Grip.finger)
  tab = open_slab("Behind")
  var rng = random.new(Int(grip))
  for sequel in Sequel.all {
    roll(tab, "Roll all out")
    tab.click(if rng.below(2) == 0 { "Behind" } else { "In front" })
    tab.focus(css(canvas))
    start = point(80.0 * rng.float() - 40.0, 15.0 + 13.0 * rng.float())
    hold_at(tab, grip, start)
    end = drag_across(tab, grip, start)
    expect is_around(shaken_by_t(tab), end)
    release(tab, grip, pause: 0s)
    match sequel {
      :settings => for key in ["d", "a", "e", "s", "u"] { tab.press(key) }
      :tremble => hover_over(tab, end + point(1.0, 0.0))
      :arrows => for _ in 0..20 { tab.press("up") }
      :aim_elsewhere => hover_over(tab, point(-end.x, -20.0))
      :onto_frame => hover_over(tab, point(0.0, 37.0))
      :off_canvas => {
        hover_over(tab, end)
        tab.hover("Tap")
      }
      :focus_elsewhere => tab.focus("Tap")
    }

    shaken = shaken_by_t(tab)
    expect match sequel {
      :settings | :tremble => is_around(shaken, end)
      :arrows => is_around(shaken, end - point(0.0, 40.0))
      :aim_elsewhere => is_around(shaken, point(-end.x, -20.0))
      :onto_frame | :off_canvas | :focus_elsewhere => is_from_top(shaken)
    }
  }
}

test "the Tap button taps the top even while an object is held" {
  set_time_limit(2m)
  tab = open_slab("Behind")
  hold_at(tab, :finger, corner)
  tab.click("Tap")
  wait(200ms)
  expect is_object_in(tab)
  expect is_from_top(changed_places(List.filled(hole_count, 100), depths_now(tab)))
}
