// The shelf in several tabs, with storage that fails, and in windows of each size.
import test_tabs { BrowserTab, becomes_true, css, open_blank_tab, wait }
import ./board { Depth }
import ./cast_store { key_of, text_of }
import ./helpers {
  all_depths, cast_names, chosen, discard, disk, last_message, open_board, open_page, press_at,
  row_depths, standing, store_cast,
}
import ./shelf { Place, Placed }

with test_tabs

fn comes_to_show(tab: BrowserTab, names: [Text]) -> Bool {
  becomes_true(2s, () => cast_names(tab) == names)
}

// The pictures on the shelf, along a line through each.
fn picture(tab: BrowserTab, number: Int) -> List<Int> {
  target = css(".shelf button:nth-child({number}) canvas")
  List.filled_by(18, i => tab.color_at(target, 2.0 + 2.0 * F64(i), 20.0).g)
}

// Presses a cast on a flat board, and gives the depth of the pin in the middle.
fn height_of(tab: BrowserTab, name: Str) -> Int {
  tab.click("Roll flat")
  tab.click(name)
  press_at(tab, 0.0, 0.0)
  row_depths(tab)[47]
}

test "two tabs share one shelf" {
  set_time_limit(4m)
  (first, second) = (open_board(), open_board())
  press_at(first, 0.0, 0.0)
  first.press("c")
  hoof = picture(first, 1)
  second.click("Scallop")
  press_at(second, 0.0, 0.0)
  second.press("c")
  scallop = picture(second, 2)
  expect comes_to_show(first, ["Cast 1", "Cast 2"]) and comes_to_show(second, ["Cast 1", "Cast 2"])
  expect hoof != scallop and picture(second, 1) == hoof and picture(first, 2) == scallop
  before = [all_depths(first), all_depths(second)]
  first.click("Cast 1")
  discard(second, "Cast 1")
  expect comes_to_show(first, ["Cast 2"]) and cast_names(second) == ["Cast 2"]
  expect chosen(first) == ["Hoof"] and first.is_disabled("Put back")
  wait(300ms)
  expect [all_depths(first), all_depths(second)] == before
}

test "a tab that hasn't heard of another's cast doesn't give out its place" {
  set_time_limit(2m)
  tab = open_page()
  wait(300ms)
  store_cast(tab, disk(40), 0, is_heard: false)
  tab.press("c")
  expect last_message(tab) == "Cast 2 is on the shelf." and height_of(tab, "Cast 1") == 40
}

test "two casts that tabs gave one place at once are both kept, and keep their numbers" {
  set_time_limit(2m)
  tab = open_page()
  for height in [40, 70] { store_cast(tab, disk(Depth(height)), 0) }
  expect comes_to_show(tab, ["Cast 1", "Cast 2"])
  heights = [height_of(tab, "Cast 1"), height_of(tab, "Cast 2")]
  expect heights.sorted() == [40, 70]
  discard(tab, "Cast 1")
  expect cast_names(tab) == ["Cast 2"]
  tab.reload()
  expect cast_names(tab) == ["Cast 2"] and height_of(tab, "Cast 2") == heights[1]
}

test "agreeing to throw a cast away spares one that another tab has put in its place" {
  set_time_limit(2m)
  is_heard = each(true, false)
  tab = open_page()
  store_cast(tab, disk(40), 0)
  tab.click("Cast 1")
  tab.click("Throw away")
  tab.store(:unsent, key_of(disk(40)), none, is_heard: is_heard)
  store_cast(tab, disk(70), 0, is_heard: is_heard)
  tab.click("Throw it away")
  expect chosen(tab) == ["Hoof"] and height_of(tab, "Cast 1") == 70
}

test "a cast that can't be stored stays for this visit, and the page says so" {
  set_time_limit(2m)
  tab = open_board()
  store_cast(tab, disk(40), 0)
  tab.set_storage_full(true)
  press_at(tab, 0.0, 0.0)
  tab.press("c")
  expect last_message(tab) == "This browser couldn't store Cast 2. It stays for this visit only."
  expect tab.texts(css(".shelf [data-tip]")) == ["Cast 2"]
  tab.press("c")
  expect last_message(tab) == "Cast 2 already has exactly this relief."

  // Another tab knows nothing of it, and gives out the same place.
  tab.set_storage_full(false)
  store_cast(tab, disk(70), 1)
  expect comes_to_show(tab, ["Cast 1", "Cast 2", "Cast 3"])
  expect tab.texts(css(".shelf [data-tip]")) == ["Cast 3"]
  tab.reload()
  expect cast_names(tab) == ["Cast 1", "Cast 2"]
}

test "casts can be thrown away while storage is full, whether or not they're stored" {
  set_time_limit(2m)
  tab = open_page()
  store_cast(tab, disk(40), 0)
  tab.set_storage_full(true)
  wait(300ms)
  tab.press("c")
  discard(tab, "Cast 1")
  expect cast_names(tab) == ["Cast 2"]

  // Any sooner, the second answer would be ignored as part of a double click.
  wait(600ms)
  discard(tab, "Cast 2")
  expect cast_names(tab).is_empty() and tab.stored(:unsent, key_of(disk(40))) is none
}

test "a damaged cast is left out, and harms no other" {
  set_time_limit(2m)
  whole = text_of(Placed { cast: disk(50), place: 1 })
  damaged = each("", "null", whole.first_bytes(900), whole.replace("50,0", "51,0"))
  tab = open_page()
  store_cast(tab, disk(40), 0)
  tab.store(:unsent, key_of(disk(50)), damaged)
  store_cast(tab, disk(70), 2)
  tab.reload()
  wait(300ms)
  expect cast_names(tab) == ["Cast 1", "Cast 3"]
  tab.press("c")
  expect last_message(tab) == "Cast 2 is on the shelf." and height_of(tab, "Cast 3") == 70
}

test "a full shelf fits a laptop's window without scrolling" {
  set_time_limit(2m)
  tab = open_page()
  for place in 0..6 { store_cast(tab, disk(Depth(place + 1)), Place(place)) }
  expect cast_names(tab).size == 6
  for height in [720, 721, 800, 864, 865] {
    tab.resize(1280, height)
    last = tab.bounding_box(css(".cutaway"))
    expect last.y + last.height <= F64(height) - 11.0
    expect tab.bounding_box(css(".drawer")).y > 0.0 and not tab.overflows_horizontally(css("aside"))
  }
}

test "a cast can be taken, put back and thrown away by touch on a phone" {
  set_time_limit(2m)
  tab = open_blank_tab()
  tab.set_frame_rate(10)
  tab.add_touch_screen()
  tab.resize(360, 740)
  tab.visit("/")
  wait(1500ms)
  count = standing(tab)
  for target in ["Take a cast", "Cast 1", "Tap"] { tab.tap(target) }
  wait(1s)
  expect standing(tab) < count and not tab.overflows_horizontally(css("html"))
  expect tab.bounding_box("Cast 1").width >= 44.0
  for target in ["Put back", "Throw away", "Throw it away"] { tab.tap(target) }
  wait(4s)
  expect standing(tab) == count and cast_names(tab).is_empty()
}

test "the keyboard alone can work the shelf, and Tab passes over its empty places" {
  set_time_limit(2m)
  tab = open_page()
  wait(300ms)
  tab.press("c")
  tab.focus("Press letters")
  for key in ["tab", "space", "tab", "tab"] { tab.press(key) }
  expect chosen(tab) == ["Cast 1"] and tab.is_focused("Put back")
  for key in ["tab", "enter", "escape"] { tab.press(key) }
  expect cast_names(tab) == ["Cast 1"] and tab.is_focused("Throw away")
  for key in ["enter", "tab", "enter"] { tab.press(key) }
  expect cast_names(tab).is_empty() and tab.is_focused("Take a cast")
}
