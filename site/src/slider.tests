// Fingers on the three sliders.
import random
import test_tabs { BrowserTab, css, wait }
import ./helpers {
  hold_at_middle, is_object_in, knob_of, object_columns, open_board, open_tall_board,
}
import ./point { Point, point }

with test_tabs

fn move_to(tab: BrowserTab, slider: Str, spot: Point) {
  tab.finger_move(slider, spot.x, spot.y, finger: 2)
}

test "a second finger that trembles as it lands still slides Turn, Size and Tilt" {
  set_time_limit(3m)
  tremble = each(point(0.0, 1.0), point(0.0, -1.0), point(0.3, 0.5))
  tab = open_tall_board("Rolling pin")
  hold_at_middle(tab, :finger)
  upright = object_columns(tab)
  for slider in ["Turn", "Size", "Tilt"] {
    knob = knob_of(tab, slider)
    tab.finger_down(slider, knob.x, knob.y, finger: 2)
    for across in [0.0, 24.0, 48.0, 60.0] {
      move_to(tab, slider, knob + point(max(across, tremble.x), tremble.y))
    }

    tab.finger_up(finger: 2)
    wait(300ms)
    if slider == "Turn" {
      expect tab.value("Turn") == "150" and object_columns(tab) != upright
    }
  }

  expect tab.texts(css("output[for=size], output[for=turn]")) == ["160%", "150°"]
  expect tab.has_text(css("#tilt-reading"), "18° forward") and is_object_in(tab)

  // The knobs still follow the keys.
  for key in ["a", "q", "w"] { tab.press(key) }
  expect [tab.value("Size"), tab.value("Turn"), tab.value("Tilt")] == ["150", "135", "13"]
}

test "a lone finger that swipes up from a slider scrolls the page" {
  set_time_limit(2m)
  tab = open_board()
  tab.resize(390, 664)
  knob = knob_of(tab, "Turn")
  tab.finger_down("Turn", knob.x, knob.y)
  before = tab.bounding_box("Turn").y
  tab.finger_move("Turn", knob.x, knob.y - 100.0)
  tab.finger_up()
  expect tab.bounding_box("Turn").y < before - 50.0 and tab.value("Turn") == "0"
}

// It finds the sliders on the page, so it also tries any that are added.
test "however a second finger strays, it slides each slider as far as a lone, level one does" {
  set_time_limit(4m)
  tab = open_tall_board("Rolling pin")
  var rng = random.new(3)
  for name in tab.texts(css("label[for]")) {
    box = tab.bounding_box(name)
    for _ in 0..3 {
      start = point(box.width * (0.1 + 0.8 * rng.float()), box.height / 2.0)
      stops = List.filled_by(4, _ => box.width * (1.2 * rng.float() - 0.1))

      // A lone finger is only heard once it has gone some way.
      tab.finger_down(name, start.x, start.y, finger: 2)
      move_to(tab, name, start + point(30.0, 0.0))
      var expected = List<Text>()
      for x in stops {
        move_to(tab, name, point(x, start.y))
        expected.push(tab.value(name))
      }

      tab.finger_up(finger: 2)
      hold_at_middle(tab, :finger)
      tab.finger_down(name, start.x, start.y, finger: 2)
      move_to(tab, name, start + point(0.0, 60.0 * rng.float() - 30.0))
      for i, x in stops {
        // It goes on sliding if the object is let go meanwhile.
        if i == 3 { tab.finger_up() }
        move_to(tab, name, point(x, start.y + 100.0 * rng.float() - 80.0))
        expect tab.value(name) == expected[i]
      }

      tab.finger_up(finger: 2)
    }
  }
}
