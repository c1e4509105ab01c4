// Lays a document out in pages, a line at a time as it arrives.
import ./printer { Paper, Sides }
import ./refusal { Refusal }
import ./wrap { Columns }

pub const max_size = 8 << 20
pub const max_pages = 10_000

const form_feed = '\u{c}'

pub type Rows = Int where it >= 1
pub data PageSize { columns: Columns, rows: Rows }

// Text has 12 columns and 6 rows to the inch, inside margins of half an inch. A booklet's page is
// half of a sheet that's turned on its side.
pub fn page_size(paper: Paper, sides: Sides) -> PageSize {
  // The text stays inside the margins, and there's no room for another column or row.
  claim fits_paper(result.columns, result.rows, paper, sides)
  claim not fits_paper(result.columns + 1, result.rows, paper, sides)
  claim not fits_paper(result.columns, result.rows + 1, paper, sides)

  inch = 254
  (width, height) = if sides is :booklet {
    (paper.height / 2, paper.width)
  } else {
    (paper.width, paper.height)
  }

  PageSize { columns: (width - inch) * 12 / inch, rows: (height - inch) * 6 / inch }
}

// An inch is 254 of a paper's units. Two pages of a booklet share the sheet's long edge.
spec fn fits_paper(columns: Int, rows: Int, paper: Paper, sides: Sides) -> Bool {
  twelfths_across = columns + 12
  sixths_down = rows + 6
  if sides is :booklet {
    2 * twelfths_across * 254 <= paper.height * 12 and sixths_down * 254 <= paper.width * 6
  } else {
    twelfths_across * 254 <= paper.width * 12 and sixths_down * 254 <= paper.height * 6
  }
}

// Each row of a page ends in a newline.
pub type Page = Text

pub type Paginator {
  page_size: PageSize,
  pages: List<Page> = [],
  open_page: Page = "",
  open_rows: Size = 0,
  size: Size = 0,
}

pub fn Paginator.new(page_size: PageSize) -> Paginator { Paginator { page_size } }

// Adds a line of the document, which comes without its line ending.
pub fn Paginator.add_line(edit self, bytes: [u8]) fails Refusal {
  // A tab counts at its widest, so that the limit also bounds the memory that the pages take.
  @size += bytes.size + 1 + bytes.count(byte => byte == '\t') * (wrap.tab_width - 1)
  if @size > max_size {
    fail Refusal(:too_large, "the document is over {max_size} bytes")
  }

  parts = printable_text(bytes).split(form_feed).list()
  for at, part in parts {
    if at > 0 { @end_page() }

    // A form feed with no text beside it doesn't leave an empty row.
    if part.is_empty() and parts.size > 1 { continue }
    for row in wrap.into_rows(wrap.expand_tabs(part), @page_size.columns) { @add_row(row) }
  }
}

pub fn Paginator.finish(take self) -> List<Page> fails Refusal {
  if @open_rows > 0 { @end_page() }
  @pages
}

// A full page stays open until there's another row, so a form feed after it adds no blank page.
fn Paginator.add_row(edit self, row: [Char]) fails Refusal {
  if @open_rows == @page_size.rows { @end_page() }
  for char in row { @open_page.push_char(char) }
  @open_page.push('\n')
  @open_rows += 1
}

fn Paginator.end_page(edit self) fails Refusal {
  if @pages.size == max_pages {
    fail Refusal(:too_large, "the document is over {max_pages} pages")
  }

  @pages.push(replace(edit @open_page, ""))
  @open_rows = 0
}

fn printable_text(bytes: [u8]) -> Str fails Refusal {
  text = bytes.utf8() else fail Refusal(:bad_text, "the document isn't UTF-8")
  for char in text.chars {
    if is_control(char) and char != '\t' and char != form_feed {
      fail Refusal(:bad_text, "the document has the control character 0x{Int(char).hex(2)}")
    }
  }

  text
}

// The Unicode line and paragraph separators count too, since a caller that splits replies at them
// would take the rest of the row for a line of the protocol.
fn is_control(char: Char) -> Bool {
  char is '\u{0}'..='\u{1f}' | '\u{7f}'..='\u{9f}' | '\u{2028}' | '\u{2029}'
}
