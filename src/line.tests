fn pieces_in(text: Str) -> List<Text> {
  Line(text).pieces.map(piece => Text.from_chars(piece.chars))
}

test "each piece loses its padding, and has its own tab stops" {
  expect pieces_in("") == [""]
  expect pieces_in("abc \t\u{3000}\u{c}\u{3000}\tx \u{c} ") == ["abc", "\u{3000}      x", ""]
}

test "a line is as wide as its widest piece" {
  expect Line("abc\u{c}日本\t\u{c}a").width == 4
  expect Line(" \u{c}\t").width == 0
}
