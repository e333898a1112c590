test "long text is broken in two, as evenly as its words allow" {
  expect lines_of("  GO   ON ") == ["GO ON"]
  expect lines_of("GIDDYUP!") == ["GIDDYUP!"]
  expect lines_of("HOLD YOUR HORSES") == ["HOLD YOUR", "HORSES"]
  expect lines_of("ÉÉÉÉ A BBBBB") == ["ÉÉÉÉ A", "BBBBB"]
  expect lines_of("   ") == [""]
}

test "a long word is cut in the middle, and long text takes three lines" {
  expect lines_of("Congratulations") == ["Congratu", "lations"]
  expect lines_of("Congratulations Tom") == ["Congratu", "lations", "Tom"]
  expect lines_of("Well Congratulations") == ["Well", "Congratu", "lations"]
  expect lines_of("Happy birthday Maria") == ["Happy", "birthday", "Maria"]
  expect lines_of("Best of luck Grandma") == ["Best", "of luck", "Grandma"]
}

test "a word of 12 characters stays whole, and a third line is only taken if it's needed and helps" {
  expect lines_of("Thanksgiving") == ["Thanksgiving"]
  expect lines_of("I love you Grandma") == ["I love you", "Grandma"]
  expect lines_of("Happy Anniversary") == ["Happy", "Anniversary"]
  expect lines_of("Go on Christopher") == ["Go on", "Christopher"]
  expect lines_of("Congratulations Al") == ["Congratu", "lations Al"]
}

test "a letter with its accent is one character, and so is an emoji" {
  (e, flag, wave) = ("e\u{301}", "\u{1f1ee}\u{1f1f8}", "\u{1f44b}\u{1f3fd}")
  expect lines_of("abcde{e}ghijkl") == ["abcde{e}ghijkl"]
  expect lines_of("abcdef{e}ghijkl") == ["abcdef{e}", "ghijkl"]
  expect lines_of("abcdef{flag}{wave}hijkl") == ["abcdef{flag}", "{wave}hijkl"]
  expect lines_of("{e}t{e} {flag}{wave}") == ["{e}t{e} {flag}{wave}"]
}

// A line ends before one character, and the next starts at that one or, past a space, the next.
data Break { end: Int, start: Int }

// Tries each choice of breaks that has every cut, the earliest first. It's none if there's no such.
fn best_breaks(breaks: [Break], count: Int, size: Int) -> (List<Break>, Int)? {
  var choices = List<List<Break>>()
  for i, first in breaks {
    if count == 1 { choices.push([first]) }
    for second in breaks[i + 1..] {
      if count == 2 { choices.push([first, second]) }
    }
  }

  var best: (List<Break>, Int)? = none
  for choice in choices {
    if breaks.any(it => it.end == it.start and not choice.has(it)) { continue }
    (first, last) = (choice[0], choice[count - 1])
    length = max(max(first.end, last.end - first.start), size - last.start)
    if length < (best.map(it => it.1) else size + 1) { best = (choice, length) }
  }

  best
}

fn model_breaks(breaks: [Break], size: Int) -> List<Break> {
  if size <= 6 or breaks.is_empty() { return [] }
  (one, length) = best_breaks(breaks, 1, size) else return breaks.filter(it => it.end == it.start)
  (two, shorter) = best_breaks(breaks, 2, size) else return one
  if length > 10 and shorter < length { two } else { one }
}

type WordSize = Int where 1 <= it <= 16
type WordSizes = List<WordSize> where it.size <= 6

const samples: List<Text> = [
  "a",
  "W",
  "é",
  "e\u{301}",
  "_",
  "\u{1f1ee}\u{1f1f8}",
  "\u{1f469}\u{200d}\u{1f33e}",
]

test "any text is broken where a plain search says, with each character once, whole and in order" (
  word_sizes: WordSizes,
  first_sample: u8,
  is_padded: Bool,
) {
  var characters = List<Text>(), breaks = List<Break>()
  for i, size in word_sizes {
    if i > 0 {
      breaks.push(Break { end: characters.size, start: characters.size + 1 })
      characters.push(" ")
    }

    middle = characters.size + size - size / 2
    if size > 12 { breaks.push(Break { end: middle, start: middle }) }
    for _ in 0..size {
      characters.push(samples[(characters.size + first_sample) % samples.size])
    }
  }

  var expected = List<Text>(), start = 0
  for it in model_breaks(breaks, characters.size) {
    expected.push(characters[start..it.end].join(""))
    start = it.start
  }

  expected.push(characters[start..].join(""))
  text = characters.join("")
  expect lines_of(if is_padded { " {text} ".replace(" ", "  ") } else { text }) == expected
}

// Every character that has the property White_Space, from Unicode's PropList.txt.
const white_space = "\t\n\u{b}\u{c}\r \u{85}\u{a0}\u{1680}\u{2000}\u{2001}\u{2002}\u{2003}\u{2004}"
  + "\u{2005}\u{2006}\u{2007}\u{2008}\u{2009}\u{200a}\u{2028}\u{2029}\u{202f}\u{205f}\u{3000}"

type SpaceKind = Int where 0 <= it < 25
type Gap = List<SpaceKind> where it.size <= 3

// Only its lines are inked, so text that has the same lines makes the same print.
test "text has the same lines whichever kinds of space are before, between and after its words" (
  parts: [(Gap, WordSize); 4],
  end: Gap,
) {
  spaces = unicode.char_indices(white_space).list().map(it => it.1)
  var typed = "", ordinary = ""
  for (gap, size) in parts[..].map(it => (it.0, Int(it.1))) + [(end, 0)] {
    for kind in gap { typed.push_char(spaces[kind]) }
    typed.add("é".repeat(size))
    ordinary.add(" ".repeat(gap.size) + "é".repeat(size))
  }

  expect lines_of(typed) == lines_of(ordinary)
}

test "a character that's invisible, but isn't white space, stays in its word" {
  unseen = each("\u{180e}", "\u{200b}", "\u{2060}", "\u{feff}")
  expect lines_of("Good{unseen}bye") == ["Good{unseen}bye"]
}
