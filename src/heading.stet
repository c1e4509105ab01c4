// The rows that start each page of a job: the caller's text, the page's number and an empty row.
part proofs/heading

import ./document
import ./line { unpadded, without_padding }
import ./refusal { Refusal }
import ./wrap { Columns, chars_of }

pub type Heading { pub readonly text: List<Char> }
  claim not @text.has('\n')

pub fn Heading.new(bytes: [u8]) -> Heading fails Refusal {
  claim if succeeds {
    bytes.utf8() is some(sent) and result.text == unpadded(chars_of(sent))
  }

  text = bytes.utf8() else fail Refusal(:bad_text, "the heading isn't UTF-8")
  if text.char_list().first_where(char => document.is_control(char)) is some(char) {
    fail Refusal(:bad_text, "the heading has the control character 0x{Int(char).hex(2)}")
  }

  Heading { text: without_padding(text).char_list() }
}

// The rows at the top of one page.
pub fn Heading.rows(self, columns: Columns, number: Size, page_count: Size) -> List<List<Char>> {
  claim result.size == height(self, columns, page_count)
  claim every row in result { wrap.width(row) <= columns and not row.has('\n') }

  // The text is all there, and the number follows it, ending in the last column.
  claim document.ink_of_rows(result) == wrap.ink(@text) + wrap.ink(label_of(number, page_count))
  claim result.size >= 2 and result.last() == []
  claim wrap.width(result[result.size - 2]) == columns
    and ends_with(result[result.size - 2], label_of(number, page_count))

  // A heading that can be one row is, with its spaces as they were.
  claim if number <= page_count
      and wrap.width(wrap.trimmed(@text)) + label_of(page_count, page_count).size < columns {
    spaces = columns - wrap.width(wrap.trimmed(@text)) - label_of(number, page_count).size
    spaces >= 1
      and result
        == [wrap.trimmed(@text) + List.filled(spaces, ' ') + label_of(number, page_count), []]
  }

  var rows = @text_rows(columns, page_count)
  spec wrapped = rows
  last = rows.remove(rows.size - 1)
  prove wrapped == rows + [last]
  label = page_label(number, page_count)
  gap = Size(columns - wrap.measure(last) - label.size)
  prove wrap.ink(List.filled(gap, ' ')) == []
  proof wrap.spaces_add_width(last, gap)
  proof ascii_adds_width(last + List.filled(gap, ' '), label)
  proof if number <= page_count { label_grows(number, page_count, page_count, page_count) }
  rows + [last + List.filled(gap, ' ') + label, []]
}

spec fn label_of(number: Size, page_count: Size) -> [Char] {
  chars_of("Page {number} of {page_count}")
}

spec fn ends_with(row: [Char], end: [Char]) -> Bool {
  end.size <= row.size and row[row.size - end.size..] == end
}

// How many rows a heading takes, which is the same on each page of a document.
pub fn height(heading: Heading?, columns: Columns, page_count: Size) -> Size {
  if heading is some(given) { given.text_rows(columns, page_count).size + 1 } else { 0 }
}

// Wraps the text so that its last row, which may be empty, has room for any page's number.
fn Heading.text_rows(self, columns: Columns, page_count: Size) -> List<List<Char>> {
  claim document.ink_of_rows(result) == wrap.ink(@text)

  var rows = wrap.into_rows(@text, columns)
  longest_label = page_label(page_count, page_count)
  if wrap.measure(rows[rows.size - 1]) + 1 + longest_label.size > columns { rows.push([]) }
  rows
}

fn page_label(number: Size, page_count: Size) -> List<Char> {
  claim result == label_of(number, page_count)
  claim every char in result { ' ' <= char <= '~' }

  "Page {number} of {page_count}".char_list()
}
