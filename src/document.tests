import ./model { Fragment, spelling }
import ./printer { Orientation, Paper, Pitch, Sides }

const small = PageSize { columns: 5, rows: 2 }

fn laid_out(lines: [Str], size: PageSize = small) -> Document {
  var paginator = Paginator(size)
  for line in lines { paginator.add_line(line) }
  paginator.finish()
}

fn paginate(lines: [Str], size: PageSize = small) -> List<Page> { laid_out(lines, size).pages }

fn size_of(
  paper: Paper,
  sides: Sides,
  orientation: Orientation = :portrait,
  pitch: Pitch = :twelve,
) -> PageSize {
  page_size(Settings { paper, sides, staple: :no, punch: :no, orientation, pitch })
}

test "a page's size depends on the paper and the fold" {
  expect size_of(:a4, each(:one, :two)) == PageSize { columns: 87, rows: 64 }
  expect size_of(:letter, :one) == PageSize { columns: 90, rows: 60 }
  expect size_of(:letter, :booklet) == PageSize { columns: 54, rows: 45 }
  expect size_of(:a3, :booklet) == size_of(:a4, :one)
  expect size_of(each(Paper.all), each(Sides.all)).rows >= 28
}

test "a page's size depends on the orientation and the pitch" {
  expect size_of(:a4, :one, :landscape) == PageSize { columns: 128, rows: 43 }
  expect size_of(:a4, :two, :landscape, :fifteen) == PageSize { columns: 160, rows: 58 }
  expect size_of(:a4, :one, :portrait, :twenty) == PageSize { columns: 145, rows: 106 }
  expect size_of(:a4, :booklet, :portrait, :twenty) == PageSize { columns: 96, rows: 72 }
}

test "rows flow on to the next page" {
  expect paginate([]) == []
  expect paginate([""]) == ["\n"]
  expect paginate(["a", "b"]) == ["a\nb\n"]
  expect paginate(["a", "one two", "", "b"]) == ["a\none\n", "two\n\n", "b\n"]
}

test "a form feed ends the page" {
  expect paginate(["a\u{c}b"]) == ["a\n", "b\n"]
  expect paginate(["a", "\u{c}", "b"]) == ["a\n", "b\n"]
  expect paginate(["a", "b", "\u{c}c\u{c}"]) == ["a\nb\n", "c\n"]
  expect paginate(["\u{c}a\u{c}\u{c}b"]) == ["", "a\n", "", "b\n"]
}

test "spaces beside a form feed add no row or page" {
  expect paginate(["a\u{c}  "]) == ["a\n"]
  expect paginate(["a", "b", "\u{c}  ", "c", "d"]) == ["a\nb\n", "c\nd\n"]
  expect paginate(["a", "b", " \t\u{c}", "c"]) == ["a\nb\n", "c\n"]
}

test "only text can be printed" {
  expect paginate([each("\u{1b}[2J", "a\rb", "\u{0}", "\u{85}", "\u{2028}OK")]) fails Refusal {
    code: :bad_text,
    ..,
  }

  var paginator = Paginator(small)
  expect paginator.add_line([0xc3]) fails Refusal { code: :bad_text, .. }
}

test "a document may have 10,000 pages" {
  feeds = "\u{c}".repeat(10_000)
  expect paginate([feeds]).size == 10_000
  expect paginate([feeds, "a"]) fails Refusal { code: :too_large, .. }
}

test "a document may have 8 MiB, in which a tab counts as eight bytes" {
  var paginator = Paginator { page_size: small, byte_count: (8 << 20) - 10 }
  paginator.add_line("a\t")
  expect paginator.add_line("") fails Refusal { code: :too_large, .. }
}

fn without_whitespace(text: Str) -> List<Char> {
  text.char_list().filter(char => not char.is_space())
}

test "the pages have all of the text, in order and inside their edges" (fragments: List<Fragment>) {
  text = fragments.map(fragment => spelling(fragment)).join("")
  pages = paginate(text.split('\n').list())
  expect without_whitespace(pages.join("")) == without_whitespace(text)
  for page in pages {
    expect page.lines().size <= small.rows
    expect page.lines().all(row => model.width(row) <= small.columns)
  }
}

type FewColumns = Int where 2 <= it <= 20
type FewRows = Int where 1 <= it <= 4

test "the pages are the model's" (fragments: List<Fragment>, columns: FewColumns, rows: FewRows) {
  text = fragments.map(fragment => spelling(fragment)).join("")
  expect paginate(text.split('\n').list(), PageSize { columns, rows })
    == model.pages_of(text + "\n", columns, rows).map(page => page.map(row => "{row}\n").join(""))
}

table Padding | spelling: Str {
  space       | " "
  tab         | "\t"
  wide_space  | "\u{3000}"
}

test "padding before a line's end or a form feed changes no page and no warning" (
  fragments: List<Fragment>,
  blanks: List<Padding>,
  columns: FewColumns,
  rows: FewRows,
) {
  text = fragments.map(fragment => spelling(fragment)).join("")
  padding = blanks.map(blank => blank.spelling).join("")
  padded = text.replace("\n", "{padding}\n").replace("\u{c}", "{padding}\u{c}") + padding
  size = PageSize { columns, rows }
  expect laid_out(padded.split('\n').list(), size) == laid_out(text.split('\n').list(), size)
}

test "an ideographic space inside a line is kept, and isn't a place to break" {
  expect paginate(["a b\u{3000}c"]) == ["a\nb\u{3000}c\n"]
  expect paginate(["abc\u{3000} \u{3000}d"]) == ["abc\u{3000}\n\u{3000}d\n"]
}

test "no other blank character is padding" {
  line = "a\u{3000}" + each("\u{a0}", "\u{2003}", "\u{200b}", "\u{3164}", "\u{feff}")
  expect paginate([line]) == ["{line}\n"]
}

test "a form feed starts the tab stops again" {
  expect paginate(["abc\u{c}\tx"], PageSize { columns: 20, rows: 2 }) == ["abc\n", "        x\n"]
}

test "every control character but a tab and a form feed is refused" {
  for code in 0..0x2100 {
    char = Char.of(u32(code)) else panic("not a character")
    if code is 0..=8 | 10 | 11 | 13..=31 | 127..=159 | 0x2028 | 0x2029 {
      expect paginate(["a{char}"]) fails Refusal { code: :bad_text, .. }
    } else {
      expect paginate(["a{char}"]).size == 1
    }
  }
}

fn overflow_of(lines: [Str]) -> (Int, Int) {
  Overflow { line_count, widest } = laid_out(lines).overflow
  (line_count, widest)
}

test "counts the lines that are wider than the page" {
  expect overflow_of(["abcde", "", "日本e\u{301}"]) == (0, 0)
  expect overflow_of(["abcdef", "a", "one two three", "日本語"]) == (3, 13)
}

test "a line's width has its indent and its tabs, but not its trailing spaces" {
  expect overflow_of(["abcde   \t", " \t\t"]) == (0, 0)
  expect overflow_of(["     a"]) == (1, 6)
  expect overflow_of(["a\tb\t"]) == (1, 9)
}

test "a line with form feeds counts once, and is as wide as its widest piece" {
  expect overflow_of(["abcde  \u{c}abcde"]) == (0, 0)
  expect overflow_of(["abcdef\u{c}\ta\u{c}abcdefg"]) == (1, 9)
}

test "the lines that are too wide are the model's" (
  fragments: List<Fragment>,
  columns: FewColumns,
) {
  text = fragments.map(fragment => spelling(fragment)).join("")
  too_wide = model.line_widths(text).filter(width => width > columns)
  expect laid_out(text.split('\n').list(), PageSize { columns, rows: 2 }).overflow
    == Overflow { line_count: too_wide.size, widest: too_wide.max() else 0 }
}
