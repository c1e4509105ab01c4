// Wraps a line of text into rows that fit on a page.
import unicode

const emoji_selector = '\u{fe0f}'

// The widest character takes two columns.
pub type Columns = Int where it >= 2

// Breaks the line at spaces, or inside a word that's wider than the page. The spaces at a break and
// at the end are dropped, and the others are kept. A blank line gives one empty row.
pub fn into_rows(line: [Char], columns: Columns) -> List<List<Char>> {
  claim every row in result { width(row) <= columns }
  claim result.flat_map(row => ink(row)) == ink(line)
  claim every row in result {
    every char in row { line.has(char) }
  }

  claim every row in result { row.last() != ' ' }

  // A line that fits is left whole.
  claim if width(trimmed(line)) <= columns { result == [trimmed(line)] }
  claim result.size > 0
  claim terminates

  var rows = List<List<Char>>(), start = 0
  while start < line.size {
    // The rows so far have all the text before `start`.
    invariant rows.flat_map(row => ink(row)) == ink(line[..start])
    invariant if width(trimmed(line)) <= columns {
      (start == 0 and rows.is_empty())
        or (start == line.size
          and rows == if trimmed(line).is_empty() { [] } else { [trimmed(line)] })
    }

    decreases line.size - start

    end = start + break_position(line[start..], columns)
    row = without_trailing_spaces(line[start..end])
    if not row.is_empty() { rows.push(copy row) }
    start = end + leading_spaces(line[end..])
  }

  if rows.is_empty() { rows.push([]) }
  rows
}

pub fn measure(row: [Char]) -> Size {
  claim result == width(row)

  var used = 0
  for at, char in row { used += width_after(row[..at].last(), char) }

  used
}

// The columns that a character adds to its row. An emoji selector has no width of its own, but it
// makes a narrow symbol wide.
pub fn width_after(previous: Char?, char: Char) -> Int {
  widens = char == emoji_selector and previous is some(symbol) and unicode.char_width(symbol) == 1
  if widens { 1 } else { unicode.char_width(char) }
}

pub spec fn width(chars: [Char]) -> Int {
  claim result >= 0

  last = chars.last() else return 0
  before = chars[..chars.size - 1]
  width(before) + width_after(before.last(), last)
}

pub proof fn spaces_add_width(chars: [Char], count: Size) {
  claim width(chars + List.filled(count, ' ')) == width(chars) + count
  decreases count

  if count > 0 { spaces_add_width(chars, count - 1) }
}

proof fn prefix_is_no_wider(chars: [Char], end: Size) {
  require end <= chars.size
  claim width(chars[..end]) <= width(chars)
  decreases chars.size

  if end < chars.size { prefix_is_no_wider(chars[..chars.size - 1], end) }
}

pub spec fn trimmed(chars: [Char]) -> [Char] {
  claim result.size <= chars.size and result == chars[..result.size] and result.last() != ' '
  claim every at in result.size..chars.size { chars[at] == ' ' }

  if chars.last() == ' ' { trimmed(chars[..chars.size - 1]) } else { chars }
}

pub spec fn chars_of(text: Str) -> [Char] { text.chars.remaining() }

pub spec fn ink(chars: [Char]) -> [Char] { chars.filter(char => char != ' ') }

// Returns how many characters go in the next row, which is only 0 if the first is a space.
fn break_position(chars: [Char], columns: Columns) -> Size {
  claim result <= chars.size and width(chars[..result]) <= columns
  claim result > 0 or chars.is_empty() or chars[0] == ' '
  claim if width(trimmed(chars)) <= columns { result >= trimmed(chars).size }

  var used = 0, last_space: Size? = none
  for at, char in chars {
    invariant used == width(chars[..at]) and used <= columns

    if char == ' ' { last_space = at }
    used += width_after(chars[..at].last(), char)
    proof if at < trimmed(chars).size { prefix_is_no_wider(trimmed(chars), at + 1) }
    if used > columns { return last_space else split_position(chars, at) }
  }

  chars.size
}

// Returns where to split a word that only fits as far as `end`. What a reader sees as one
// character, such as a flag, stays whole unless it's wider than the page.
fn split_position(chars: [Char], end: Size) -> Size {
  require end < chars.size
  claim result <= end and (result > 0 or end == 0)

  text = Text.from_chars(chars[..end + 1])
  start = text[..unicode.grapheme_start(text, text.size - 1)].char_count()
  if 0 < start < end { start } else { end }
}

fn leading_spaces(chars: [Char]) -> Size {
  claim result <= chars.size and ink(chars[..result]) == []
  claim chars.get(result) != ' '

  chars.find_where(char => char != ' ') else chars.size
}

// Drops the spaces at a break. That isn't padding, so an ideographic space stays.
fn without_trailing_spaces(chars: [Char]) -> [Char] {
  claim result == trimmed(chars)
  claim ink(result) == ink(chars) and width(result) <= width(chars)

  last = chars.find_last_where(char => char != ' ') else -1
  chars[..last + 1]
}
