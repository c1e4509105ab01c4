const small = PageSize { columns: 5, rows: 2 }

fn paginate(lines: [Str], size: PageSize = small) -> List<Page> {
  var paginator = Paginator(size)
  for line in lines { paginator.add_line(line) }
  paginator.finish()
}

test "a page's size depends on the paper and the fold" {
  expect page_size(:a4, each(:one, :two)) == PageSize { columns: 87, rows: 64 }
  expect page_size(:letter, :one) == PageSize { columns: 90, rows: 60 }
  expect page_size(:letter, :booklet) == PageSize { columns: 54, rows: 45 }
  expect page_size(:a3, :booklet) == page_size(:a4, :one)
  expect page_size(each(Paper.all), each(Sides.all)).rows >= 28
}

test "rows flow on to the next page" {
  expect paginate([]) == []
  expect paginate([""]) == ["\n"]
  expect paginate(["a", "b"]) == ["a\nb\n"]
  expect paginate(["a", "one two", "", "b"]) == ["a\none\n", "two\n\n", "b\n"]
}

test "a form feed ends the page" {
  expect paginate(["a\u{c}b"]) == ["a\n", "b\n"]
  expect paginate(["a", "\u{c}", "b"]) == ["a\n", "b\n"]
  expect paginate(["a", "b", "\u{c}c\u{c}"]) == ["a\nb\n", "c\n"]
  expect paginate(["\u{c}a\u{c}\u{c}b"]) == ["", "a\n", "", "b\n"]
}

test "only text can be printed" {
  expect paginate([each("\u{1b}[2J", "a\rb", "\u{0}", "\u{85}", "\u{2028}OK")]) fails Refusal {
    code: :bad_text,
    ..,
  }

  var paginator = Paginator(small)
  expect paginator.add_line([0xc3]) fails Refusal { code: :bad_text, .. }
}

test "a document may have 10,000 pages" {
  feeds = "\u{c}".repeat(10_000)
  expect paginate([feeds]).size == 10_000
  expect paginate([feeds, "a"]) fails Refusal { code: :too_large, .. }
}

test "a document may have 8 MiB, in which a tab counts as eight bytes" {
  var paginator = Paginator { page_size: small, size: (8 << 20) - 10 }
  paginator.add_line("a\t")
  expect paginator.add_line("") fails Refusal { code: :too_large, .. }
}

type Piece = letter | word | wide | space | tab | newline | feed

table spelling(piece: Piece) -> Str {
  :letter  => "a"
  :word    => "bcd"
  :wide    => "日"
  :space   => " "
  :tab     => "\t"
  :newline => "\n"
  :feed    => "\u{c}"
}

fn visible(text: Str) -> List<Char> { text.char_list().filter(char => not char.is_space()) }

test "the pages have all of the text, in order and inside their edges" (pieces: List<Piece>) {
  text = pieces.map(piece => spelling(piece)).join("")
  pages = paginate(text.split('\n').list())
  expect visible(pages.join("")) == visible(text)
  for page in pages {
    expect page.lines().size <= small.rows
    expect page.lines().all(row => row.char_count() + row.count("日") <= small.columns)
  }
}
