import ./model { Fragment, spelling }

fn draft_of(lines: [Str]) -> Draft {
  var draft = Draft()
  for line in lines { draft.add_line(line) }
  draft
}

test "finds the first of the widest lines" {
  expect draft_of(["ab", "", "abc  ", "a\u{c}日a"]).widest == WidestLine { number: 3, columns: 3 }
  expect draft_of(["abc\u{c}abc", "\ta"]).widest == WidestLine { number: 2, columns: 9 }
}

test "the widest line is the model's" (fragments: List<Fragment>) {
  text = fragments.map(fragment => spelling(fragment)).join("")
  widths = model.line_widths(text)
  WidestLine { number, columns } = draft_of(text.split('\n').list()).widest
  expect widths.max() == columns and widths.find(columns) == number - 1
}

test "a draft is laid out as if its lines had just arrived" (fragments: List<Fragment>) {
  text = fragments.map(fragment => spelling(fragment)).join("")
  lines = text.split('\n').list()
  page_size = PageSize { columns: 9, rows: 3 }
  var paginator = Paginator(page_size)
  for line in lines { paginator.add_line(line) }
  expect draft_of(lines).lay_out(page_size) == paginator.finish()
}

test "a draft refuses bad text, and more than 8 MiB, at once" {
  expect draft_of(["\u{1b}"]) fails Refusal { code: :bad_text, .. }
  var draft = Draft { byte_count: (8 << 20) - 10 }
  draft.add_line("a\t")
  expect draft.add_line("") fails Refusal { code: :too_large, .. }
}

test "a draft's pages are only counted when it's laid out" {
  draft = draft_of(["\u{c}".repeat(10_001)])
  expect draft.lay_out(PageSize { columns: 9, rows: 3 }) fails Refusal { code: :too_large, .. }
}
