// Breaks typed text into lines.
import unicode

// These count characters, each of which is what a reader sees as one.
const longest_unbroken_text = 6
const longest_uncut_word = 12
const longest_easy_line = 10

pub fn lines_of(text: Str) -> List<Text> {
  // `unicode.words` would also split at U+FEFF, which isn't white space.
  words = unicode.split_where(text, it => it.is_space()).filter(word => not word.is_empty())
  tidied = words.join(" ")
  characters = unicode.graphemes(tidied).list()
  split_at(characters, breaks_in(characters)).map(line => line.join(""))
}

// Starts a new line at each of these positions, and drops the character there if it's a space.
fn split_at(characters: [Str], breaks: [Int]) -> List<List<Str>> {
  // Wherever the breaks are, every other character is kept once, whole and in order.
  claim result.flat_map(line => line).filter(it => it != " ") == characters.filter(it => it != " ")

  var lines = List<List<Str>>(), line = List<Str>()
  for i, character in characters {
    if breaks.has(i) { lines.push(replace(edit line, [])) }
    if not breaks.has(i) or character != " " { line.push(character) }
  }

  lines.push(line)
  lines
}

// Choices with earlier breaks are listed first, so that they win a tie.
fn breaks_in(characters: [Str]) -> List<Int> {
  if characters.size <= longest_unbroken_text { return [] }
  spaces = List.filled_by(characters.size, i => i).filter(i => characters[i] == " ")
  cuts = cuts_in(spaces + [characters.size])
  if cuts.size > 1 { return cuts }

  firsts = if cuts.is_empty() { spaces } else { cuts }
  best_one = firsts.min_by(it => longest_line(characters, [it])) else return []
  length = longest_line(characters, [best_one])
  if length <= longest_easy_line { return [best_one] }

  pairs = firsts.flat_map(first => spaces.map(space => [first, space]))
  best_pair = pairs.min_by(it => longest_line(characters, it)) else return [best_one]
  if longest_line(characters, best_pair) < length { best_pair } else { [best_one] }
}

// The middle of each word that's too long. The first half takes any odd character.
fn cuts_in(word_ends: [Int]) -> List<Int> {
  var cuts = List<Int>(), start = 0
  for end in word_ends {
    if end - start > longest_uncut_word { cuts.push((start + end).ceil_div(2)) }
    start = end + 1
  }

  cuts
}

fn longest_line(characters: [Str], breaks: [Int]) -> Int {
  split_at(characters, breaks).map(line => line.size).max() else panic("there's a line")
}
