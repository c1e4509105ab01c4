// A slow, plain model for tests to compare with. It's written from README.md and NOTES.md, and
// mustn't use any of the server's code.

// What generated documents are made of.
pub type Piece = letter | word | long_word | wide | accent | dot | space | tab | newline | feed

pub table spelling(piece: Piece) -> Str {
  :letter    => "a"
  :word      => "bcd"
  :long_word => "efghijklmnopqrstuvwxyz"
  :wide      => "日"
  :accent    => "\u{301}"
  :dot       => "."
  :space     => " "
  :tab       => "\t"
  :newline   => "\n"
  :feed      => "\u{c}"
}

pub fn width(text: Str) -> Int { text.char_count() + text.count("日") - text.count("\u{301}") }

fn without_tabs(line: Str) -> Text {
  var text = ""
  for at, part in line.split('\t').list() {
    if at > 0 { text.add(" ".repeat(8 - width(text) % 8)) }
    text.add(part)
  }

  text
}

// Fills each row a word at a time.
fn rows_of_line(line: Str, columns: Int) -> List<Text> {
  var rows = List<Text>(), row = "", gap = ""
  for word in without_tabs(line).split(' ') {
    if word.is_empty() {
      gap.add(" ")
      continue
    }

    if width(row + gap + word) <= columns {
      row.add(gap + word)
    } else {
      if not row.is_empty() { rows.push(replace(edit row, "")) }
      for char in word.chars {
        if width("{row}{char}") > columns { rows.push(replace(edit row, "")) }
        row.push_char(char)
      }
    }

    gap = " "
  }

  rows + [row]
}

// Returns each page's rows. The text has to end in a newline.
pub fn pages_of(text: Str, columns: Int, height: Int) -> List<List<Text>> {
  var pages = List<List<Text>>()
  sections = text.split('\u{c}').list()
  for at, section in sections {
    var lines = section.split('\n').list()
    if lines.last() == "" { _ = lines.pop() }
    if at > 0 and lines.first() == "" { lines.remove(0) }
    rows = lines.flat_map(line => rows_of_line(line, columns))
    if rows.is_empty() and at < sections.size - 1 { pages.push([]) }
    for page in rows.chunks(height) { pages.push(copy page) }
  }

  pages
}
