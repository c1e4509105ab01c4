// Page ranges, such as `1-3,7,10-`.

pub type PageNumber = Int where it >= 1
pub data Range { first: PageNumber, last: PageNumber } where first <= last

pub const every_page = Range { first: 1, last: Int.max_value() }

pub fn parse(text: Str) -> List<Range>? {
  var ranges = List<Range>()
  for part in text.split(',') { ranges.push(try parse_range(part)) }
  ranges
}

fn parse_range(text: Str) -> Range? {
  (before, after) = text.cut('-')
  first = try parse_page(before)
  last = match after {
    none => first
    some("") => every_page.last
    some(digits) => try parse_page(digits)
  }

  if first <= last { Range { first, last } } else { none }
}

fn parse_page(text: Str) -> PageNumber? { PageNumber.of(try text.parse_digits(10)) }

// Returns the pages of a document that are in any of the ranges, in reading order and once each.
pub fn select(ranges: [Range], page_count: Size) -> List<PageNumber> {
  claim every page: PageNumber {
    result.has(page) == (page <= page_count and is_selected(page, ranges))
  }

  claim every at in 1..result.size { result[at - 1] < result[at] }

  sorted = ranges.sorted_by(range => range.first)
  var pages = List<PageNumber>(), current = 0
  for page in 1..page_count + 1 {
    invariant 0 <= current <= sorted.size and every at in 0..current { sorted[at].last < page }

    while current < sorted.size and sorted[current].last < page { current += 1 }
    if current < sorted.size and sorted[current].first <= page { pages.push(page) }
  }

  pages
}

pub spec fn is_selected(page: Int, ranges: [Range]) -> Bool {
  any range in ranges { range.first <= page <= range.last }
}
