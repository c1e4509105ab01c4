// Lemmas about a text's characters, for the claims in ../document.stet.
part of document

proof fn splits_apart(a: [Char], b: [Char]) {
  claim split_rows(a + ['\n'] + b) == split_rows(a) + split_rows(b)
  decreases a.size

  if a.find_where(char => char == '\n') is some(at) {
    splits_apart(a[at + 1..], b)
    prove (a + ['\n'] + b)[at + 1..] == a[at + 1..] + ['\n'] + b
  }
}

// A row that's written after whole rows reads back as one more.
proof fn reads_back_row(page: [Char], row: [Char]) {
  require page.is_empty() or page.last() == '\n', not row.has('\n')
  claim split_rows(page + row + ['\n']) == split_rows(page)[..split_rows(page).size - 1] + [row, []]

  splits_apart(page + row, [])
  if not page.is_empty() {
    before = page[..page.size - 1]
    splits_apart(before, row)
    splits_apart(before, [])
    prove page == before + ['\n']
  }
}

pub proof fn holds_one_more(before: Paginator, now: Paginator, lines: [List<u8>], line: [u8]) {
  require before.holds(lines), now.has_added(line, before), now.page_size == before.page_size
  claim now.holds(lines + [line])
}
