// Lays a document out in pages, a line at a time as it arrives.
part proofs/document

import ./line {
  Line, form_feed, ink_of_line, ink_of_pieces, is_line_for, whole_rows, pieces_of, tab_width,
  unwrapped, width_of_line,
}
import ./printer { Settings }
import ./refusal { Refusal }
import ./wrap { Columns, chars_of }

pub const max_bytes = 8 << 20
pub const max_pages = 10_000

pub type Rows = Int where it >= 1
pub data PageSize { columns: Columns, rows: Rows }

// Text is set at the pitch, inside margins of half an inch. A booklet's page is half of a sheet
// that's turned on its side.
pub fn page_size(settings: Settings) -> PageSize {
  // The text stays inside the margins, and there's no room for another column or row.
  claim fits_paper(result.columns, result.rows, settings)
  claim not fits_paper(result.columns + 1, result.rows, settings)
  claim not fits_paper(result.columns, result.rows + 1, settings)

  Settings { paper, sides, orientation, pitch, .. } = settings
  inch = 254
  (width, height) = if sides is :booklet {
    (paper.height / 2, paper.width)
  } else if orientation is :landscape {
    (paper.height, paper.width)
  } else {
    (paper.width, paper.height)
  }

  PageSize {
    columns: (width - inch) * pitch.columns_per_inch / inch,
    rows: (height - inch) * pitch.rows_per_inch / inch,
  }
}

// An inch is 254 of a paper's units. Two pages of a booklet share the sheet's long edge.
spec fn fits_paper(columns: Int, rows: Int, settings: Settings) -> Bool {
  Settings { paper, sides, orientation, pitch, .. } = settings
  is_turned = sides is :booklet or orientation is :landscape
  (across, down) = if is_turned { (paper.height, paper.width) } else { (paper.width, paper.height) }
  pages_across = if sides is :booklet { 2 } else { 1 }
  pages_across * (columns + pitch.columns_per_inch) * 254 <= across * pitch.columns_per_inch
    and (rows + pitch.rows_per_inch) * 254 <= down * pitch.rows_per_inch
}

// Each row of a page ends in a newline.
pub type Page = Text

spec fn split_rows(chars: [Char]) -> [List<Char>] { chars.split_where(char => char == '\n') }
spec fn has_whole_rows(page: Str) -> Bool { page.is_empty() or chars_of(page).last() == '\n' }

// The rows that a reader finds in the page's text.
pub spec fn rows_of(page: Str) -> [List<Char>] {
  rows = split_rows(chars_of(page))
  rows[..rows.size - 1]
}

pub spec fn all_rows(pages: [Page]) -> [List<Char>] { pages.flat_map(page => rows_of(page)) }

pub spec fn ink_of_rows(rows: [List<Char>]) -> [Char] { rows.flat_map(row => wrap.ink(row)) }

pub spec fn greatest_width(lines: [List<u8>]) -> Int {
  claim result >= 0 and every line in lines { width_of_line(line) <= result }

  last = lines.last() else return 0
  max(greatest_width(lines[..lines.size - 1]), width_of_line(last))
}

// Whether these rows have all of the lines' text and no other, and have each line whole if all fit.
pub spec fn are_rows_for(rows: [List<Char>], lines: [List<u8>], columns: Int) -> Bool {
  ink_of_rows(rows) == lines.flat_map(line => ink_of_line(line))
    and (greatest_width(lines) > columns or rows == lines.flat_map(line => unwrapped(line)))
}

pub spec fn is_overflow_of(overflow: Overflow, lines: [List<u8>], columns: Int) -> Bool {
  overflow.line_count == lines.count(line => width_of_line(line) > columns)
    and (overflow.line_count > 0) == (greatest_width(lines) > columns)
    and overflow.widest == if overflow.line_count > 0 { greatest_width(lines) } else { 0 }
}

pub spec fn is_layout_of(laid_out: Document, lines: [List<u8>], size: PageSize) -> Bool {
  laid_out.pages.size <= max_pages
    and (every page in laid_out.pages { fits(page, size) })
    and are_rows_for(all_rows(laid_out.pages), lines, size.columns)
    and is_overflow_of(laid_out.overflow, lines, size.columns)
}

// Whether the page has only whole rows, and they're inside its edges.
pub spec fn fits(page: Str, size: PageSize) -> Bool {
  has_whole_rows(page)
    and rows_of(page).size <= size.rows
    and every row in rows_of(page) { wrap.width(row) <= size.columns }
}

// How many lines are wider than the page, and the greatest width among them.
pub data Overflow { line_count: Size = 0, widest: Size = 0 }

// The first of a document's widest lines. Lines count from 1.
pub data WidestLine { number: Size, columns: Size }

pub data Document { pages: List<Page>, overflow: Overflow }

pub type Paginator {
  pub readonly page_size: PageSize,
  pub readonly overflow: Overflow = Overflow {},
  pages: List<Page> = [],
  open_page: Page = "",
  open_rows: Size = 0,
  byte_count: Size = 0,
}
  claim @pages.size <= max_pages and every page in @pages { fits(page, @page_size) }
  claim fits(@open_page, @page_size) and @open_rows == rows_of(@open_page).size

// All the rows so far, as a reader of the pages would find them.
pub spec fn Paginator.rows(self) -> [List<Char>] { all_rows(@pages) + rows_of(@open_page) }

pub spec fn Paginator.holds(self, lines: [List<u8>]) -> Bool {
  are_rows_for(@rows(), lines, @page_size.columns)
    and is_overflow_of(@overflow, lines, @page_size.columns)
}

pub fn Paginator.new(page_size: PageSize) -> Paginator { Paginator { page_size } }

// Adds a line of the document, which comes without its line ending.
pub fn Paginator.add_line(edit self, bytes: [u8]) fails Refusal {
  claim @page_size == old @page_size

  // Each row that comes from wrapping is added once, in order, and no other is.
  claim if succeeds { @rows() == (old self).rows() + rows_wrapped() }
  claim if succeeds { bytes.utf8() is not none and @has_added(bytes, old self) }
  claim if fails Refusal(refusal) { refusal.code is :bad_text | :too_large }

  Line { pieces, width } = accept_line(edit @byte_count, bytes)
  for at, piece in pieces {
    invariant @page_size == old @page_size and @rows() == (old self).rows() + rows_wrapped()
    invariant ink_of_rows(@rows())
      == ink_of_rows((old self).rows()) + ink_of_pieces(pieces_of(bytes)[..at])
    invariant @overflow == old @overflow
    invariant if width <= @page_size.columns {
      @rows() == (old self).rows() + whole_rows(pieces_of(bytes)[..at], pieces.size > 1)
    }

    if at > 0 { @end_page() }

    // A form feed with only padding beside it doesn't leave an empty row.
    if pieces.size > 1 and piece.chars.is_empty() { continue }
    @add_rows(wrap.into_rows(piece.chars, @page_size.columns))
  }

  if width > @page_size.columns {
    @overflow = Overflow {
      line_count: @overflow.line_count + 1,
      widest: max(@overflow.widest, width),
    }
  }
}

// None of the line's text is lost, and none is added. If it fits it's kept whole, or else it's
// counted.
pub spec fn Paginator.has_added(self, line: [u8], before: Paginator) -> Bool {
  ink_of_rows(@rows()) == ink_of_rows(before.rows()) + ink_of_line(line)
    and if width_of_line(line) <= @page_size.columns {
      @rows() == before.rows() + unwrapped(line) and @overflow == before.overflow
    } else {
      @overflow.line_count == before.overflow.line_count + 1
        and @overflow.widest == max(before.overflow.widest, width_of_line(line))
    }
}

pub spec fn rows_wrapped() -> [List<Char>] {
  wrap.into_rows.calls.flat_map(call => call.result else [])
}

pub fn Paginator.finish(take self) -> Document fails Refusal {
  claim if succeeds {
    all_rows(result.pages) == (old self).rows() and result.overflow == old @overflow
  }

  claim if succeeds {
    result.pages.size <= max_pages and every page in result.pages { fits(page, old @page_size) }
  }

  if @open_rows > 0 { @end_page() }
  Document { pages: @pages, overflow: @overflow }
}

fn Paginator.add_rows(edit self, rows: [List<Char>]) fails Refusal {
  proved require every row in rows { wrap.width(row) <= @page_size.columns and not row.has('\n') }
  claim @page_size == old @page_size
  claim if succeeds { @rows() == (old self).rows() + rows }
  claim if fails Refusal(refusal) { refusal.code is :too_large }

  for row in rows { @add_row(row) }
}

// A full page stays open until there's another row, so a form feed after it adds no blank page.
fn Paginator.add_row(edit self, row: [Char]) fails Refusal {
  proved require wrap.width(row) <= @page_size.columns and not row.has('\n')
  claim @page_size == old @page_size
  claim if succeeds { @rows() == (old self).rows() + [row] }

  // A row goes on a new page only if the open one is full.
  claim if rows_of(old @open_page).size < @page_size.rows { succeeds and @pages == old @pages }

  if @open_rows == @page_size.rows { @end_page() }
  write_row(edit @open_page, row)
  @open_rows += 1
}

fn write_row(edit page: Page, row: [Char]) {
  proved require has_whole_rows(page) and not row.has('\n')
  claim has_whole_rows(page) and rows_of(page) == rows_of(old page) + [row]

  for at, char in row {
    invariant chars_of(page) == chars_of(old page) + row[..at]

    page.push_char(char)
  }

  page.push('\n')
  proof reads_back_row(chars_of(old page), row)
}

fn Paginator.end_page(edit self) fails Refusal {
  claim @page_size == old @page_size
  claim if succeeds { @pages == old @pages + [old @open_page] and @open_page == "" }

  if @pages.size == max_pages {
    fail Refusal(:too_large, "the document is over {max_pages} pages")
  }

  @pages.push(replace(edit @open_page, ""))
  @open_rows = 0
}

// Checks a line as it was sent, and adds its bytes to the document's count.
pub fn accept_line(edit byte_count: Size, bytes: [u8]) -> Line fails Refusal {
  claim if succeeds {
    bytes.utf8() is not none and not bytes.has('\n') and is_line_for(result, bytes)
  }

  claim if fails Refusal(refusal) { refusal.code is :bad_text | :too_large }

  // A tab counts at its widest, so that the limit also bounds the memory that the pages take.
  byte_count += bytes.size + 1 + bytes.count(byte => byte == '\t') * (tab_width - 1)
  if byte_count > max_bytes {
    fail Refusal(:too_large, "the document is over {max_bytes} bytes")
  }

  Line(printable_text(bytes))
}

fn printable_text(bytes: [u8]) -> Str fails Refusal {
  claim if succeeds { result.bytes == bytes and not result.has('\n') }

  text = bytes.utf8() else fail Refusal(:bad_text, "the document isn't UTF-8")
  for char in text.chars {
    if is_control(char) and char != '\t' and char != form_feed {
      fail Refusal(:bad_text, "the document has the control character 0x{Int(char).hex(2)}")
    }
  }

  text
}

// The Unicode line and paragraph separators count too, since a caller that splits replies at them
// would take the rest of the row for a line of the protocol.
pub fn is_control(char: Char) -> Bool {
  char is '\u{0}'..='\u{1f}' | '\u{7f}'..='\u{9f}' | '\u{2028}' | '\u{2029}'
}
