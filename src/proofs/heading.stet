// Lemmas about the width of a page's number, for the claims in ../heading.stet.
part of heading

pub proof fn height_grows(heading: Heading?, columns: Columns, fewer: Size, more: Size) {
  require fewer <= more
  claim height(heading, columns, fewer) <= height(heading, columns, more)

  label_grows(fewer, fewer, more, more)
}

proof fn label_grows(number: Size, page_count: Size, later: Size, more: Size) {
  require number <= later, page_count <= more
  claim label_of(number, page_count).size <= label_of(later, more).size

  digits_grow(number, later)
  digits_grow(page_count, more)
}

proof fn digits_grow(small: Size, large: Size) {
  require small <= large
  claim "{small}".size <= "{large}".size
  decreases large

  if small >= 10 { digits_grow(small / 10, large / 10) }
}

proof fn ascii_adds_width(row: [Char], more: [Char]) {
  require every char in more { ' ' <= char <= '~' }
  claim wrap.width(row + more) == wrap.width(row) + more.size
  decreases more.size

  if not more.is_empty() { ascii_adds_width(row, more[..more.size - 1]) }
}
