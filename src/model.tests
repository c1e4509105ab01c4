// A slow, plain model for tests to compare with. It's written from README.md and NOTES.md, and
// mustn't use any of the server's code.
import unicode

// What generated documents are made of.
pub type Fragment =
  | letter
  | word
  | long_word
  | wide
  | emoji
  | accent
  | dot
  | space
  | wide_space
  | tab
  | newline
  | feed

pub table spelling(fragment: Fragment) -> Str {
  :letter     => "a"
  :word       => "bcd"
  :long_word  => "efghijklmnopqrstuvwxyz"
  :wide       => "日"
  :emoji      => "⚠\u{fe0f}"
  :accent     => "\u{301}"
  :dot        => "."
  :space      => " "
  :wide_space => "\u{3000}"
  :tab        => "\t"
  :newline    => "\n"
  :feed       => "\u{c}"
}

// The emoji is two Chars, and takes two columns.
pub fn width(text: Str) -> Int {
  text.char_count() + text.count("日") + text.count("\u{3000}") - text.count("\u{301}")
}

pub fn unpadded(text: Str) -> Text {
  var chars = text.char_list()
  while chars.last() is some(' ' | '\t' | '\u{3000}') { _ = chars.pop() }
  Text.from_chars(chars)
}

fn without_tabs(line: Str) -> Text {
  var text = ""
  for at, part in line.split('\t').list() {
    if at > 0 { text.add(" ".repeat(8 - width(text) % 8)) }
    text.add(part)
  }

  text
}

pub fn line_widths(text: Str) -> List<Int> {
  text.split('\n').map(line => {
    line.split('\u{c}').map(piece => width(unpadded(without_tabs(piece)))).max() else 0
  })
}

// Fills each row a word at a time.
fn rows_of_line(line: Str, columns: Int) -> List<Text> {
  var rows = List<Text>(), row = "", gap = ""
  for word in without_tabs(line).split(' ') {
    if word.is_empty() {
      gap.add(" ")
      continue
    }

    if width(row + gap + word) <= columns {
      row.add(gap + word)
    } else {
      if not row.is_empty() { rows.push(replace(edit row, "")) }
      for char in unicode.graphemes(word) {
        if width("{row}{char}") > columns { rows.push(replace(edit row, "")) }
        row.add(char)
      }
    }

    gap = " "
  }

  rows + [row]
}

// Returns each page's rows. The text has to end in a newline.
pub fn pages_of(text: Str, columns: Int, height: Int) -> List<List<Text>> {
  var pages = List<List<Text>>()
  sections = text.split('\u{c}').list()
  for at, section in sections {
    var lines = section.split('\n').map(line => unpadded(line))
    if lines.last() == "" { _ = lines.pop() }
    if at > 0 and lines.first() == "" { lines.remove(0) }
    rows = lines.flat_map(line => rows_of_line(line, columns))
    if rows.is_empty() and at < sections.size - 1 { pages.push([]) }
    for page in rows.chunks(height) { pages.push(copy page) }
  }

  pages
}

pub type Printer = desk | office | press

pub type Value =
  | a4
  | a5
  | a3
  | letter
  | legal
  | tabloid
  | one
  | two
  | booklet
  | stapled
  | unstapled
  | punched
  | unpunched
  | portrait
  | landscape
  | pitch_12
  | pitch_15
  | pitch_20

pub type Few = Int where 1 <= it <= 3
pub type PageNumber = Int where 1 <= it <= 9
pub type Span = single(PageNumber) | between(PageNumber, PageNumber) | onward(PageNumber)
pub type HeadingWidth = Int where 1 <= it <= 200

pub type Request =
  | required(Value)
  | preferred(Value)
  | pages(Span, Span)
  | copies(Few)
  | fit
  | heading(HeadingWidth)

fn heading_text(columns: HeadingWidth) -> Text {
  "Q4  日 ".repeat((columns - 1) / 7) + "x".repeat((columns - 1) % 7 + 1)
}

table option_of(value: Value) -> Str {
  :a4 or :a5 or :a3 or :letter or :legal or :tabloid => "paper"
  :one or :two or :booklet                           => "sides"
  :stapled or :unstapled                             => "staple"
  :punched or :unpunched                             => "punch"
  :portrait or :landscape                            => "orientation"
  :pitch_12 or :pitch_15 or :pitch_20                => "pitch"
}

fn choice_text(value: Value) -> Text {
  name = match value {
    :stapled | :punched => "yes"
    :unstapled | :unpunched => "no"
    else => value.name.trim_prefix("pitch_")
  }

  "{option_of(value)}={name}"
}

fn span_text(span: Span) -> Text {
  match span {
    :single(page) => "{page}"
    :between(a, b) => "{min(a, b)}-{max(a, b)}"
    :onward(page) => "{page}-"
  }
}

fn covers(span: Span, page: Int) -> Bool {
  match span {
    :single(only) => page == only
    :between(a, b) => min(a, b) <= page <= max(a, b)
    :onward(first) => page >= first
  }
}

// All that a caller sends for a job, with the document's leading dots doubled.
pub fn script(printer: Printer, requests: [Request], text: Str) -> Text {
  options = requests.map(request => match request {
    :required(value) => "REQUIRE {choice_text(value)}\n"
    :preferred(value) => "PREFER {choice_text(value)}\n"
    :pages(a, b) => "PAGES {span_text(a)},{span_text(b)}\n"
    :copies(count) => "COPIES {count}\n"
    :fit => "FIT\n"
    :heading(columns) => "HEADING  {heading_text(columns)} \u{3000} \n"
  })

  body = "DATA\n{text}".replace("\n.", "\n..")
  "PRINTER {printer.name}\n{options.join("")}{body}.\nCONFIRM\nQUIT\n"
}

fn can_do(printer: Printer, values: [Value]) -> Bool {
  lacks: List<Value> = match printer {
    :desk => [:a5, :a3, :legal, :tabloid, :two, :booklet, :stapled, :punched, :pitch_20]
    :office if values.has(:booklet) => [:a3, :tabloid, :punched, :stapled, :a5, :landscape]
    :office => [:a3, :tabloid, :punched]
    :press if values.has(:booklet) => [:a5, :legal, :punched, :landscape]
    :press => [:a5, :legal]
  }

  values.all(a => not lacks.has(a) and values.all(b => a == b or option_of(a) != option_of(b)))
}

fn reason(printer: Printer, value: Value) -> Text {
  if can_do(printer, [value]) { "conflict" } else { "unsupported" }
}

// Every way for the printer to meet the requirements, with one value for each option, on the papers
// that FIT may use.
fn settings_to_fit(printer: Printer, required: [Value], preferred: [Value]) -> List<List<Value>> {
  var found: List<List<Value>> = [[]]
  for option in ["paper", "sides", "staple", "punch", "orientation", "pitch"] {
    values = Value.all.filter(value => option_of(value) == option)
    found = found
      .flat_map(start => values.map(value => start + [value]))
      .filter(start => can_do(printer, start + required))
  }

  found.filter(settings => settings[0] is :a4 or (required + preferred).has(settings[0]))
}

// Returns the last ones standing, after each preference and then each default has had its turn.
fn best_fit(wide_enough: [List<Value>], preferred: [Value]) -> List<Value> {
  defaults: List<Value> = [:pitch_12, :pitch_15, :portrait, :a4, :one, :unstapled, :unpunched]
  var left = copy wide_enough
  for value in preferred + defaults {
    if left.any(settings => settings.has(value)) { left.retain(settings => settings.has(value)) }
  }

  [only] = left else panic("the rules leave a tie")
  only
}

// A portrait page's width and height, in hundredths of a millimeter.
table page_edges(paper: Value, sides: Value) -> (Int, Int) {
  :a4      | :booklet => (14_850, 21_000)
  :a3      | :booklet => (21_000, 29_700)
  :letter  | :booklet => (13_970, 21_590)
  :legal   | :booklet => (17_780, 21_590)
  :tabloid | :booklet => (21_590, 27_940)
  :a5      | _        => (14_800, 21_000)
  :a3      | _        => (29_700, 42_000)
  :letter  | _        => (21_590, 27_940)
  :legal   | _        => (21_590, 35_560)
  :tabloid | _        => (27_940, 43_180)
  _        | _        => (21_000, 29_700)
}

// The columns and the rows.
fn page_size(settings: [Value]) -> (Int, Int) {
  (short, long) = page_edges(settings[0], settings[1])
  (across, down) = if settings.has(:landscape) { (long, short) } else { (short, long) }
  (columns, rows) = match settings[5] {
    :pitch_15 => (15, 8)
    :pitch_20 => (20, 10)
    else => (12, 6)
  }

  (across * columns / 2540 - columns, down * rows / 2540 - rows)
}

fn heading_rows(heading: Text?, columns: Int, page: Int, page_count: Int) -> List<Text> {
  text = heading else return []
  var rows = rows_of_line(text, columns), beside = ""
  if width("{rows[rows.size - 1]} Page {page_count} of {page_count}") <= columns {
    beside = rows.remove(rows.size - 1)
  }

  rows + [beside + "Page {page} of {page_count}".pad_start(columns - width(beside)), ""]
}

// Gives the heading one row after another, until it has enough.
fn headed_pages(heading: Text?, text: Str, columns: Int, height: Int) -> List<List<Text>> {
  for taken in 0..height {
    pages = pages_of(text, columns, height - taken)
    if heading_rows(heading, columns, 1, pages.size).size <= taken {
      return List.filled_by(
        pages.size,
        at => heading_rows(heading, columns, at + 1, pages.size) + pages[at],
      )
    }
  }

  panic("no generated heading fills a page")
}

// Deals out the pages of one copy, and returns each sheet's text.
fn dealt(sides: Value, pages: [Text]) -> List<Text> {
  per_sheet = match sides {
    :booklet => 4
    :two => 2
    else => 1
  }

  var left = copy pages, sheets = List<Text>()
  while left.size % per_sheet != 0 { left.push("BLANK\n") }
  while not left.is_empty() {
    first = left.remove(0)
    if sides is :booklet {
      second = left.remove(0)
      last = left.remove(left.size - 1)
      last_but_one = left.remove(left.size - 1)
      sheets.push("FRONT LEFT {last}FRONT RIGHT {first}BACK LEFT {second}BACK RIGHT {last_but_one}")
    } else if sides is :two {
      sheets.push("FRONT {first}BACK {left.remove(0)}")
    } else {
      sheets.push("FRONT {first}")
    }
  }

  sheets
}

// All that the server replies to `script`, up to the code of any error.
pub fn replies(printer: Printer, requests: [Request], text: Str) -> Text {
  var out = "OK\n", granted = List<Value>(), preferred = List<Value>()
  var spans: List<Span> = [:onward(1)], copies = 1, heading: Text? = none
  for request in requests {
    match request {
      :required(value) => {
        granted.push(value)
        if not can_do(printer, granted) { return "{out}ERROR {reason(printer, value)}" }
      }
      :preferred(value) => _ = preferred.push_unique(value)
      :pages(a, b) => spans = [a, b]
      :copies(count) => copies = count
      :fit => {}
      :heading(columns) => heading = heading_text(columns)
    }

    out.add("OK\n")
  }

  out.add("OK send the document, and then a line with only a dot\n")
  widths = line_widths(text)
  widest = widths.max() else 0
  var too_narrow = List<Value>()
  if requests.has(:fit) {
    allowed = settings_to_fit(printer, granted, preferred)
    wide_enough = allowed.filter(settings => page_size(settings).0 >= widest)
    if wide_enough.is_empty() { return "{out}ERROR too_wide" }
    granted = best_fit(wide_enough, preferred)
    too_narrow = preferred.filter(value => allowed.any(settings => settings.has(value)))
    too_narrow.retain(value => not wide_enough.any(settings => settings.has(value)))
  }

  for value in preferred {
    if can_do(printer, granted + [value]) { granted.push(value) }
  }

  defaults: List<Value> = [:a4, :one, :unstapled, :unpunched, :portrait, :pitch_12]
  settings = defaults.map(
    plain => granted.first_where(value => option_of(value) == option_of(plain)) else plain
  )
  (columns, height) = page_size(settings)
  pages = headed_pages(heading, text, columns, height)
  var selected = List<Text>()
  for at, rows in pages {
    if spans.any(span => covers(span, at + 1)) {
      selected.push("PAGE {at + 1}\n" + rows.map(row => "|{row}\n").join(""))
    }
  }

  if selected.is_empty() { return "{out}ERROR no_pages" }
  out.add("SETTINGS {settings.map(value => choice_text(value)).join(" ")}\n")
  for value in preferred {
    if not settings.has(value) {
      why = if too_narrow.has(value) { "too_narrow" } else { reason(printer, value) }
      out.add("DROPPED {choice_text(value)} {why}\n")
    }
  }

  if widest > columns {
    out.add("WRAPPED {widths.count(width => width > columns)} WIDEST {widest} COLUMNS {columns}\n")
  }

  var layouts = "", count = 0
  for copy_number in 1..=copies {
    for sheet in dealt(settings[1], selected) {
      count += 1
      layouts.add("SHEET {count} COPY {copy_number}\n{sheet}")
    }
  }

  out.add("PAGES {selected.size} OF {pages.size}\nOK quote sheets={count}\n")
  "{out}{layouts}OK printed sheets={count}\nOK bye\n"
}
