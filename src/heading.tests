import ./model { Fragment, spelling }

fn rows_for(text: Str, columns: Columns, number: Size, page_count: Size) -> List<Text> {
  Heading(text).rows(columns, number, page_count).map(row => Text.from_chars(row))
}

test "the number ends in the last column" {
  expect rows_for("Q4", 20, 3, 12) == ["Q4      Page 3 of 12", ""]
  expect rows_for("Q4", 20, 10, 12) == ["Q4     Page 10 of 12", ""]
  expect rows_for("日  e\u{301}", 20, 1, 2) == ["日  e\u{301}    Page 1 of 2", ""]
}

test "the number has a row to itself unless the last page's fits beside the text" {
  expect rows_for("Sales Q4", 20, 9, 9) == ["Sales Q4 Page 9 of 9", ""]
  expect rows_for("Sales Q41", 20, 9, 9) == ["Sales Q41", "         Page 9 of 9", ""]
  expect rows_for("Sales Q", 20, 9, 10) == ["Sales Q", "        Page 9 of 10", ""]
}

test "text that's wider than the page is wrapped" {
  expect rows_for("Sales and other costs", 20, 1, 2)
    == ["Sales and other", "costs    Page 1 of 2", ""]
}

test "a heading is one line of text" {
  control = each("\t", "\u{c}", "\r", "\n", "\u{0}", "\u{1b}", "\u{85}", "\u{2028}")
  expect Heading("a{control}b") fails Refusal { code: :bad_text, .. }
  expect Heading([0xc3]) fails Refusal { code: :bad_text, .. }
}

type FewColumns = Int where 19 <= it <= 40
type PageCount = Int where 1 <= it <= 10_000

test "a heading has all of its text and its number, inside the page's edges" (
  fragments: List<Fragment>,
  columns: FewColumns,
  a: PageCount,
  b: PageCount,
) {
  text =
    fragments.filter(fragment => fragment is not :tab | :newline | :feed).map(spelling).join("")
  label = "Page {min(a, b)} of {max(a, b)}"
  rows = rows_for(text, columns, min(a, b), max(a, b))
  expect rows.size == height(Heading(text), columns, max(a, b))
  expect rows.join("").replace(" ", "") == (model.unpadded(text) + label).replace(" ", "")
  expect rows.all(row => model.width(row) <= columns)
  expect rows[rows.size - 2].ends_with(label) and model.width(rows[rows.size - 2]) == columns
  expect rows.last() == ""
}

test "padding after a heading changes none of its rows" (
  fragments: List<Fragment>,
  are_wide: List<Bool>,
  columns: FewColumns,
) {
  text =
    fragments.filter(fragment => fragment is not :tab | :newline | :feed).map(spelling).join("")
  padding = are_wide.map(is_wide => if is_wide { "\u{3000}" } else { " " }).join("")
  expect rows_for(text + padding, columns, 1, 1) == rows_for(text, columns, 1, 1)
}
