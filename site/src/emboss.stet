// Turns typed text into a mould. The browser inks the letters, and the rest happens here.
import unicode
import ./mould { Mould, Pose }
import ./point { Point, point, turned }
import ./sculpt { rounded }

// The letters are inked at this font size, in cells.
pub const font_size = 56
const margin = 3
const line_height = 55
const least_gap = 4

// The most room that text takes on the board at its natural size, in pitches.
const widest = 88.0
const tallest = 52.0

// The most room that Press letters gives it once it's sized and turned, which is clear of the rim.
const widest_print = 92.0
const tallest_print = 62.0

// This keeps a single letter or a period from being blown up to fill the board.
const largest_cell = 0.8

// These count characters, each of which is what a reader sees as one.
const longest_unbroken_text = 6
const longest_uncut_word = 12
const longest_easy_line = 10

pub fn lines_of(text: Str) -> List<Text> {
  // `unicode.words` would also split at U+FEFF, which isn't white space.
  words = unicode.split_where(text, it => it.is_space()).filter(word => not word.is_empty())
  tidied = words.join(" ")
  characters = unicode.graphemes(tidied).list()
  split_at(characters, breaks_in(characters)).map(line => line.join(""))
}

// Starts a new line at each of these positions, and drops the character there if it's a space.
fn split_at(characters: [Str], breaks: [Int]) -> List<List<Str>> {
  // Wherever the breaks are, every other character is kept once, whole and in order.
  claim result.flat_map(line => line).filter(it => it != " ") == characters.filter(it => it != " ")

  var lines = List<List<Str>>(), line = List<Str>()
  for i, character in characters {
    if breaks.has(i) { lines.push(replace(edit line, [])) }
    if not breaks.has(i) or character != " " { line.push(character) }
  }

  lines.push(line)
  lines
}

// Choices with earlier breaks are listed first, so that they win a tie.
fn breaks_in(characters: [Str]) -> List<Int> {
  if characters.size <= longest_unbroken_text { return [] }
  spaces = List.filled_by(characters.size, i => i).filter(i => characters[i] == " ")
  cuts = cuts_in(spaces + [characters.size])
  if cuts.size > 1 { return cuts }

  firsts = if cuts.is_empty() { spaces } else { cuts }
  best_one = firsts.min_by(it => longest_line(characters, [it])) else return []
  length = longest_line(characters, [best_one])
  if length <= longest_easy_line { return [best_one] }

  pairs = firsts.flat_map(first => spaces.map(space => [first, space]))
  best_pair = pairs.min_by(it => longest_line(characters, it)) else return [best_one]
  if longest_line(characters, best_pair) < length { best_pair } else { [best_one] }
}

// The middle of each word that's too long. The first half takes any odd character.
fn cuts_in(word_ends: [Int]) -> List<Int> {
  var cuts = List<Int>(), start = 0
  for end in word_ends {
    if end - start > longest_uncut_word { cuts.push((start + end).ceil_div(2)) }
    start = end + 1
  }

  cuts
}

fn longest_line(characters: [Str], breaks: [Int]) -> Int {
  split_at(characters, breaks).map(line => line.size).max() else panic("there's a line")
}

// How many cells wide a line's ink is, and how far it goes above and below its baseline. Either of
// those is negative if it's all on the other side, as an underscore is.
pub data Ink { width: Size, ascent: Int, descent: Int } where ascent + descent >= 0

// Where each line's baseline goes, in a mould of this size.
pub data Stack { baselines: List<Int>, width: Size, height: Size }

pub fn stack(lines: [Ink]) -> Stack {
  require not lines.is_empty()
  claim result.baselines.size == lines.size

  // No letter is cut off at the top or the bottom.
  claim every i, line in lines {
    line.ascent < result.baselines[i] and result.baselines[i] + line.descent < result.height
  }

  // Nor is one cut off at either end, however wide its line is.
  claim every line in lines { line.width + 2 <= result.width }

  // No line runs into the next.
  claim every i in 1..lines.size {
    result.baselines[i - 1] + lines[i - 1].descent < result.baselines[i] - lines[i].ascent
  }

  // Once the mould is fitted to its room, which is 88 pitches wide and 60 rows tall, there's still
  // a row of pins between them. The box never holds more than three lines.
  claim every i in 1..lines.size {
    gap = result.baselines[i] - lines[i].ascent - result.baselines[i - 1] - lines[i - 1].descent
    gap >= 2 and 100 * gap >= result.width and (lines.size > 3 or 60 * gap >= result.height)
  }

  var baselines: List<Int> = [margin + lines[0].ascent]
  for next in 1..lines.size {
    invariant every i in 0..next { lines[i].ascent < baselines[i] }
    invariant every i in 0..next {
      baselines[i] + lines[i].descent <= baselines[next - 1] + lines[next - 1].descent
    }

    invariant every i in 1..next {
      baselines[i - 1] + lines[i - 1].descent + least_gap <= baselines[i] - lines[i].ascent
    }

    room = max(line_height, lines[next - 1].descent + least_gap + lines[next].ascent)
    baselines.push(baselines[next - 1] + room)
  }

  last = lines.size - 1
  width = (lines.map(line => line.width).max() else panic("there's a line")) + 2 * margin
  height = baselines[last] + lines[last].descent + margin

  // The more the text will be shrunk, the wider its gaps have to be.
  extra = max(max(width.ceil_div(100), height.ceil_div(58)) - least_gap, 0)
  spread = List.filled_by(lines.size, i => baselines[i] + i * extra)
  Stack { baselines: spread, width, height: height + last * extra }
}

// Raises the inked cells, and rounds their edges. It's none if there's no ink.
pub fn emboss(inked: [Bool], width: Size, height: Size) -> Mould? {
  require inked.size == width * height

  if not inked.has(true) { return none }
  joined = join_corners(inked, width)
  heights = distances_inside(joined, width, height).map(inside => rounded(inside, 2.5))
  span = F64(width) * min(largest_cell, min(widest / F64(width), tallest / F64(height)))
  Mould { width, height, heights, span }
}

// Holds letters at the board's middle. They have this size, unless they have to be smaller for the
// rectangle round their ink to fit its room.
pub fn fitted_pose(letters: Mould, size: F64, degrees: F64) -> Pose {
  var fitted = size
  for corner in corners_of(letters) {
    place = turned(corner, degrees.to_radians())

    // This is how much of its room it would need at 100%.
    share = max(2.0 * place.x.abs() / widest_print, 2.0 * place.y.abs() / tallest_print)
    if share * fitted > 1.0 { fitted = 1.0 / share }
  }

  Pose { size: fitted, degrees }
}

// The corners of the rectangle round the ink, in pitches from the mould's middle.
fn corners_of(letters: Mould) -> List<Point> {
  whole = point(F64(letters.width), F64(letters.height))
  var low = whole, high = point(0.0, 0.0)
  for cell, height in letters.heights {
    if height == 0.0 { continue }
    top_left = point(F64(cell % letters.width), F64(cell / letters.width))
    (low, high) = (low.min(top_left), high.max(top_left + point(1.0, 1.0)))
  }

  (from, to) = (low - whole / 2.0, high - whole / 2.0)
  [from, point(to.x, from.y), to, point(from.x, to.y)].map(it => it * (letters.span / whole.x))
}

// Where two inked cells only meet at a corner, this inks one beside them. Otherwise a slanting
// hairline would have notches, which pins could pass through.
fn join_corners(inked: [Bool], width: Size) -> List<Bool> {
  var joined: List<Bool> = inked
  for cell in width..inked.size {
    if not inked[cell] { continue }
    for side in [-1, 1] {
      if 0 <= cell % width + side < width
          and inked[cell - width + side]
          and not inked[cell + side] {
        joined[cell - width] = true
      }
    }
  }

  joined
}

// Roughly how far each cell is from the nearest that has no ink. One pass carries the distances
// down and to the right, and a second carries them back.
fn distances_inside(inked: [Bool], width: Size, height: Size) -> List<F64> {
  var distances = inked.map(has_ink => if has_ink { F64(width + height) } else { 0.0 })
  for back in [-1, 1] {
    for step in 0..inked.size {
      cell = if back < 0 { step } else { inked.size - 1 - step }
      for (across, down, gap) in [(back, 0, 1.0), (-1, back, 1.4), (0, back, 1.0), (1, back, 1.4)] {
        (x, y) = (cell % width + across, cell / width + down)
        other = if 0 <= x < width and 0 <= y < height { distances[y * width + x] } else { 0.0 }
        distances[cell] = min(distances[cell], other + gap)
      }
    }
  }

  distances
}
