import ./line { expand_tabs }

fn wrapped(line: Str, columns: Columns) -> List<Text> {
  into_rows(expand_tabs(line).chars, columns).map(row => Text.from_chars(row))
}

test "breaks at the last space that fits" {
  expect wrapped("one two three", 7) == ["one two", "three"]
  expect wrapped("one two three", 6) == ["one", "two", "three"]
  expect wrapped("one two three", 13) == ["one two three"]
}

test "keeps spaces, apart from those at a break or the end" {
  expect wrapped("  a  b     c      ", 7) == ["  a  b", "c"]
  expect wrapped(each("", " ", "\t\t\t"), 4) == [""]
}

test "gives up an indent rather than break a word or leave an empty row" {
  expect wrapped(each(" ", "   ", "\t\t") + "word", 4) == ["word"]
}

test "splits a word only if it's wider than the page" {
  expect wrapped("a bcdefghij k", 4) == ["a", "bcde", "fghi", "j k"]
}

test "measures columns and not bytes" {
  expect wrapped("日本語です", 5) == ["日本", "語で", "す"]
  expect wrapped("abe\u{301}cd", 3) == ["abe\u{301}", "cd"]
  expect wrapped("日本\tx\ty", 20) == ["日本    x       y"]
}

test "a symbol that's drawn as an emoji takes two columns" {
  expect wrapped("ab ⚠\u{fe0f}", 4) == ["ab", "⚠\u{fe0f}"]
  expect wrapped("⚠\u{fe0f}\tx", 20) == ["⚠\u{fe0f}      x"]
  expect wrapped("a ⭐\u{fe0f}", 4) == ["a ⭐\u{fe0f}"]
}

test "splits a long word between characters as a reader sees them" {
  expect wrapped("日本🇩🇪🇫🇷", 5) == ["日本", "🇩🇪🇫🇷"]
  expect wrapped("กกกำ", 3) == ["กก", "กำ"]
  expect wrapped("a👍🏽", 4) == ["a", "👍🏽"]
  expect wrapped("👍🏽", 3) == ["👍", "🏽"]
}

type WordSize = Int where 1 <= it <= 8

test "agrees with filling each row a word at a time" (sizes: List<WordSize>) {
  words = sizes.map(size => "x".repeat(size))
  var rows: List<Text> = [""]
  for word in words {
    edit row = rows[rows.size - 1]
    if row.is_empty() {
      row = word
    } else if row.size + 1 + word.size <= 8 {
      row += " {word}"
    } else {
      rows.push(word)
    }
  }

  expect wrapped(words.join(" "), 8) == rows
}

// Things that a reader sees as one character. None is over 6 columns, however it's drawn.
table Glyph | spelling: Str {
  space     | " "
  letter    | "a"
  accented  | "e\u{301}"
  wide      | "日"
  hindi     | "कि"
  thai      | "กำ"
  hangul    | "\u{1112}\u{1161}\u{11ab}"
  symbol    | "⚠"
  warning   | "⚠\u{fe0f}"
  star      | "⭐\u{fe0f}"
  keycap    | "1\u{fe0f}\u{20e3}"
  flag      | "🇩🇪"
  skin_tone | "👍🏽"
  family    | "👨\u{200d}👩\u{200d}👧"
}

type GlyphColumns = Int where 6 <= it <= 12

// This measures whole rows with the library, which the code and its claims don't.
test "no row is drawn wider than the page" (glyphs: List<Glyph>, columns: GlyphColumns) {
  for row in wrapped(glyphs.map(glyph => glyph.spelling).join(""), columns) {
    expect unicode.display_width(row) <= columns
  }
}

test "every character that was sent is printed whole" (glyphs: List<Glyph>, columns: GlyphColumns) {
  sent = glyphs.map(glyph => glyph.spelling)
  rows = wrapped(sent.join(""), columns)
  printed = rows.flat_map(row => unicode.graphemes(row).map(seen => "{seen}"))
  expect printed.filter(seen => seen != " ")
    == sent.filter(seen => seen != " ").map(seen => "{seen}")
}
