// Raises inked letters into a mould.
import ./mould { Mould }
import ./sculpt { rounded }

// The most room that text takes on the board at its natural size, in pitches.
const widest = 88.0
const tallest = 52.0

// This keeps a single letter or a period from being blown up to fill the board.
const largest_cell = 0.8

// Raises the inked cells, and rounds their edges. It's none if there's no ink.
pub fn emboss(inked: [Bool], width: Size, height: Size) -> Mould? {
  require inked.size == width * height

  if not inked.has(true) { return none }
  joined = join_corners(inked, width)
  heights = distances_inside(joined, width, height).map(inside => rounded(inside, 2.5))
  span = F64(width) * min(largest_cell, min(widest / F64(width), tallest / F64(height)))
  Mould { width, height, heights, span }
}

// Where two inked cells only meet at a corner, this inks one beside them. Otherwise a slanting
// hairline would have notches, which pins could pass through.
fn join_corners(inked: [Bool], width: Size) -> List<Bool> {
  var joined: List<Bool> = inked
  for cell in width..inked.size {
    if not inked[cell] { continue }
    for side in [-1, 1] {
      if 0 <= cell % width + side < width
          and inked[cell - width + side]
          and not inked[cell + side] {
        joined[cell - width] = true
      }
    }
  }

  joined
}

// Roughly how far each cell is from the nearest that has no ink. One pass carries the distances
// down and to the right, and a second carries them back.
fn distances_inside(inked: [Bool], width: Size, height: Size) -> List<F64> {
  var distances = inked.map(has_ink => if has_ink { F64(width + height) } else { 0.0 })
  for back in [-1, 1] {
    for step in 0..inked.size {
      cell = if back < 0 { step } else { inked.size - 1 - step }
      for (across, down, gap) in [(back, 0, 1.0), (-1, back, 1.4), (0, back, 1.0), (1, back, 1.4)] {
        (x, y) = (cell % width + across, cell / width + down)
        other = if 0 <= x < width and 0 <= y < height { distances[y * width + x] } else { 0.0 }
        distances[cell] = min(distances[cell], other + gap)
      }
    }
  }

  distances
}
