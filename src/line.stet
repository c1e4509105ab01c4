// Gets a line of the document ready to wrap, and measures it.
import ./wrap { chars_of }

pub const form_feed = '\u{c}'
pub const tab_width = 8

// The text between a line's form feeds, with its padding dropped and its tabs expanded.
pub data Piece { chars: List<Char>, width: Size }

// A line is as wide as its widest piece.
pub data Line { pieces: List<Piece>, width: Size }

pub fn Line.new(text: Str) -> Line {
  proved require not text.has('\n')
  claim is_line_for(result, text.bytes)

  var pieces = List<Piece>(), width = 0
  for sent in text.split(form_feed) {
    invariant pieces.size <= pieces_of(text.bytes).size
      and _rest.remaining().map(rest => rest.bytes) == pieces_of(text.bytes)[pieces.size..]

    piece = Piece(sent)
    width = max(width, piece.width)
    pieces.push(piece)
  }

  Line { pieces, width }
}

fn Piece.new(text: Str) -> Piece {
  proved require not text.has('\n')
  claim is_piece_for(result, text.bytes)

  proof has_no_newline(text)
  expand_tabs(without_padding(text))
}

pub spec fn is_line_for(line: Line, bytes: [u8]) -> Bool {
  line.width == width_of_line(bytes)
    and line.pieces.size == pieces_of(bytes).size
    and every at in 0..line.pieces.size { is_piece_for(line.pieces[at], pieces_of(bytes)[at]) }
}

spec fn is_piece_for(piece: Piece, bytes: [u8]) -> Bool {
  piece.chars == whole_row(bytes)
    and piece.width == wrap.width(piece.chars)
    and wrap.ink(piece.chars) == ink_of_piece(bytes)
    and not piece.chars.has('\n')
}

// What a line that was sent has to leave on the paper: all but its padding, spaces, tabs and form
// feeds. So an ideographic space has to be kept if any text follows it in its piece.
pub spec fn ink_of_line(bytes: [u8]) -> [Char] { ink_of_pieces(pieces_of(bytes)) }

pub spec fn ink_of_pieces(pieces: [List<u8>]) -> [Char] {
  pieces.flat_map(piece => ink_of_piece(piece))
}

spec fn ink_of_piece(piece: [u8]) -> [Char] {
  text = piece.utf8() else return []
  without_spaces_or_tabs(unpadded(chars_of(text)))
}

// The pieces of a line between its form feeds.
pub spec fn pieces_of(line: [u8]) -> [List<u8>] { line.parts(form_feed) }

// A piece as it's printed if it isn't wrapped.
spec fn whole_row(piece: [u8]) -> [Char] {
  text = piece.utf8() else return []
  wrap.trimmed(expanded(unpadded(chars_of(text))))
}

spec fn widest_piece(pieces: [List<u8>]) -> Int {
  claim result >= 0 and every piece in pieces { wrap.width(whole_row(piece)) <= result }

  last = pieces.last() else return 0
  max(widest_piece(pieces[..pieces.size - 1]), wrap.width(whole_row(last)))
}

pub spec fn width_of_line(line: [u8]) -> Int { widest_piece(pieces_of(line)) }

// One row for each piece, unless it's blank and beside a form feed.
pub spec fn whole_rows(pieces: [List<u8>], has_form_feed: Bool) -> [List<Char>] {
  pieces.flat_map(piece => if has_form_feed and whole_row(piece).is_empty() {
    []
  } else {
    [whole_row(piece)]
  })
}

pub spec fn unwrapped(line: [u8]) -> [List<Char>] {
  whole_rows(pieces_of(line), pieces_of(line).size > 1)
}

// Drops the spaces, tabs and ideographic spaces that follow the text. It's done once, as a piece or
// a heading comes in, so nothing that measures or wraps one has to allow for padding.
pub fn without_padding(text: Str) -> Str {
  claim chars_of(result) == unpadded(chars_of(text))

  var kept = text
  loop {
    invariant unpadded(chars_of(kept)) == unpadded(chars_of(text))

    var shorter = kept
    last = shorter.next_back() else return kept
    prove kept.bytes == shorter.bytes + kept[shorter.size..].bytes
    prove kept[shorter.size..].chars.remaining() == [last]
    if last is not ' ' | '\t' | '\u{3000}' { return kept }
    kept = shorter
  }
}

pub spec fn unpadded(chars: [Char]) -> [Char] {
  claim result.size <= chars.size and result == chars[..result.size]
  claim result.last() is not some(' ' | '\t' | '\u{3000}')

  is_padded = chars.last() is some(' ' | '\t' | '\u{3000}')
  if is_padded { unpadded(chars[..chars.size - 1]) } else { chars }
}

// Replaces each tab with the spaces that reach the next tab stop.
pub fn expand_tabs(text: Str) -> Piece {
  claim result.chars == expanded(chars_of(text)) and result.width == wrap.width(result.chars)
  claim wrap.ink(result.chars) == without_spaces_or_tabs(chars_of(text))
  claim every char in result.chars { char == ' ' or chars_of(text).has(char) }

  var chars = List<Char>(), column = 0
  spec var done: [Char] = []
  for char in text.chars {
    invariant done + _rest.chars.remaining() == chars_of(text)
    invariant chars == expanded(done) and column == wrap.width(chars)
    invariant wrap.ink(chars) + without_spaces_or_tabs(_rest.chars.remaining())
      == without_spaces_or_tabs(chars_of(text))

    if char == '\t' {
      spaces = tab_width - column % tab_width
      proof wrap.spaces_add_width(chars, spaces)
      chars.grow_by(spaces, ' ')
      column += spaces
    } else {
      column += wrap.width_after(chars.last(), char)
      chars.push(char)
    }

    spec done += [char]
  }

  Piece { chars, width: column }
}

spec fn expanded(chars: [Char]) -> [Char] {
  last = chars.last() else return []
  before = expanded(chars[..chars.size - 1])
  before + if last == '\t' { List.filled(8 - wrap.width(before) % 8, ' ') } else { [last] }
}

spec fn without_spaces_or_tabs(chars: [Char]) -> [Char] {
  chars.filter(char => char != ' ' and char != '\t')
}

proof fn has_no_newline(text: Str) {
  require not text.has('\n')
  claim not chars_of(text).has('\n')
  decreases text.size
}
