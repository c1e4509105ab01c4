// The rows that start each page of a job: the caller's text, the page's number and an empty row.
import ./document { PageSize }
import ./refusal { Refusal }
import ./wrap { Columns }

pub type Heading { pub readonly text: List<Char> }

pub fn Heading.new(bytes: [u8]) -> Heading fails Refusal {
  text = (bytes.utf8() else fail Refusal(:bad_text, "the heading isn't UTF-8")).char_list()
  if text.first_where(char => document.is_control(char)) is some(char) {
    fail Refusal(:bad_text, "the heading has the control character 0x{Int(char).hex(2)}")
  }

  Heading { text }
}

// The rows at the top of one page.
pub fn Heading.rows(self, columns: Columns, number: Size, page_count: Size) -> List<List<Char>> {
  var rows = @text_rows(columns, page_count)
  last = rows.remove(rows.size - 1)
  label = page_label(number, page_count)
  gap = Size(columns - wrap.columns_needed(last) - label.size)
  rows + [last + List.filled(gap, ' ') + label, []]
}

// How many rows a heading takes, which is the same on each page of a document.
pub fn height(heading: Heading?, columns: Columns, page_count: Size) -> Size {
  if heading is some(given) { given.text_rows(columns, page_count).size + 1 } else { 0 }
}

// The part of a page that's left for the document's rows.
pub fn room_under(heading: Heading?, size: PageSize, page_count: Size) -> PageSize fails Refusal {
  rows = size.rows - height(heading, size.columns, page_count)
  if rows < 1 {
    fail Refusal(:too_large, "the heading leaves no room on the page")
  }

  PageSize { columns: size.columns, rows }
}

// Wraps the text so that its last row, which may be empty, has room for any page's number.
fn Heading.text_rows(self, columns: Columns, page_count: Size) -> List<List<Char>> {
  var rows = wrap.into_rows(@text, columns)
  longest_label = page_label(page_count, page_count)
  if wrap.columns_needed(rows[rows.size - 1]) + 1 + longest_label.size > columns { rows.push([]) }
  rows
}

fn page_label(number: Size, page_count: Size) -> List<Char> {
  "Page {number} of {page_count}".char_list()
}
