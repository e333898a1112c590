// Stacks lines of ink, one below another. Lengths are in a mould's cells.

// The letters are inked at this font size, and the three lengths below it suit that.
pub const font_size = 56
const margin = 3
const line_height = 55
const least_gap = 4

// The room that `emboss` fits text into, counted in rows of pins and rounded down. It's 88 by 52
// pitches, which is 101.6 by 60.04 rows.
const rows_wide = 100
const rows_tall = 60

// The box never holds more than three lines.
const most_gaps = 2

// How many cells wide a line's ink is, and how far it goes above and below its baseline. Either of
// those is negative if it's all on the other side, as an underscore is.
pub data Ink { width: Size, ascent: Int, descent: Int } where ascent + descent >= 0

// Where each line's baseline goes, in a mould of this size.
pub data Stack { baselines: List<Int>, width: Size, height: Size }

pub fn stack(lines: [Ink]) -> Stack {
  require not lines.is_empty()
  claim result.baselines.size == lines.size

  // No letter is cut off at the top or the bottom.
  claim every i, line in lines {
    line.ascent < result.baselines[i] and result.baselines[i] + line.descent < result.height
  }

  // Nor is one cut off at either end, however wide its line is.
  claim every line in lines { line.width + 2 <= result.width }

  // No line runs into the next.
  claim every i in 1..lines.size {
    result.baselines[i - 1] + lines[i - 1].descent < result.baselines[i] - lines[i].ascent
  }

  // Once the mould is fitted to its room, there's still a row of pins between them.
  claim every i in 1..lines.size {
    gap = result.baselines[i] - lines[i].ascent - result.baselines[i - 1] - lines[i - 1].descent
    gap >= 2 and 100 * gap >= result.width and (lines.size > 3 or 60 * gap >= result.height)
  }

  var baselines: List<Int> = [margin + lines[0].ascent]
  for next in 1..lines.size {
    invariant every i in 0..next { lines[i].ascent < baselines[i] }
    invariant every i in 0..next {
      baselines[i] + lines[i].descent <= baselines[next - 1] + lines[next - 1].descent
    }

    invariant every i in 1..next {
      baselines[i - 1] + lines[i - 1].descent + least_gap <= baselines[i] - lines[i].ascent
    }

    room = max(line_height, lines[next - 1].descent + least_gap + lines[next].ascent)
    baselines.push(baselines[next - 1] + room)
  }

  last = lines.size - 1
  width = (lines.map(line => line.width).max() else panic("there's a line")) + 2 * margin
  height = baselines[last] + lines[last].descent + margin

  // The more the text will be shrunk, the more cells there are in a row, which each gap has to be.
  // Widening a gap adds up to a row to the height, so the height so far has to fit in the rest.
  cells_per_row = max(width.ceil_div(rows_wide), height.ceil_div(rows_tall - most_gaps))
  extra = max(cells_per_row - least_gap, 0)
  spread = List.filled_by(lines.size, i => baselines[i] + i * extra)
  Stack { baselines: spread, width, height: height + last * extra }
}
