// Parses the lines that a caller sends.
import ./heading { Heading }
import ./job { Copies }
import ./printer { Choice, Orientation, Paper, Pitch, Printer, Sides, Switch }
import ./ranges { Range }
import ./refusal { Refusal }

pub type Command =
  | list_printers
  | printer(Printer)
  | required(Choice)
  | preferred(Choice)
  | pages(List<Range>)
  | copies(Copies)
  | fit
  | heading(Heading)
  | document
  | confirm
  | cancel
  | quit

pub fn parse(line: [u8]) -> Command fails Refusal {
  // A heading's text is taken from the line as it was sent, with its case and its inner spaces.
  if line.words().first() is some(name) and name.equals_no_case_ascii("heading") {
    return :heading(parse_heading(line.trim_start()[name.size..]))
  }

  text = line.utf8_lossy().lower_ascii()
  match text.words().list() {
    ["printers"] => :list_printers
    ["printer", name] =>
      :printer(Printer.from_name(name) else fail Refusal(:bad_value, "no such printer"))
    ["require", choice] => :required(parse_choice(choice) else fail unknown_choice())
    ["prefer", choice] => :preferred(parse_choice(choice) else fail unknown_choice())
    ["pages", list] =>
      :pages(ranges.parse(list) else fail Refusal(:bad_value, "expected ranges such as 1-3,7,10-"))
    ["copies", count] => :copies(
      parse_copies(count) else fail Refusal(:bad_value, "expected 1 to {job.max_copies} copies")
    )
    ["fit"] => :fit
    ["data"] => :document
    ["confirm"] => :confirm
    ["cancel"] => :cancel
    ["quit"] => :quit
    else => fail Refusal(:bad_command, "unknown command, or wrong number of arguments")
  }
}

fn parse_heading(rest: [u8]) -> Heading fails Refusal {
  given = Heading(rest.trim_start_chars(" "))
  if given.text.is_empty() { fail Refusal(:bad_command, "expected the heading's text") }
  given
}

fn parse_choice(word: Str) -> Choice? {
  match word.split('=').list() {
    ["paper", value] => :paper(try Paper.from_name(value))
    ["sides", value] => :sides(try Sides.from_name(value))
    ["staple", value] => :staple(try Switch.from_name(value))
    ["punch", value] => :punch(try Switch.from_name(value))
    ["orientation", value] => :orientation(try Orientation.from_name(value))
    ["pitch", value] =>
      :pitch(try Pitch.all.first_where(pitch => "{pitch.columns_per_inch}" == value))
    else => none
  }
}

fn parse_copies(word: Str) -> Copies? { Copies.of(try word.parse_digits(10)) }

fn unknown_choice() -> Refusal { Refusal(:bad_value, "no such option or value") }

test "a choice is read as it's written" (choice: Choice) {
  expect parse("REQUIRE {choice}") == :required(choice)
  expect parse("PREFER {choice}") == :preferred(choice)
}

expect parse("REQUIRE paper=A4") == :required(:paper(:a4))
expect parse("PREFER paper=a9") fails Refusal { code: :bad_value, .. }
expect parse("PREFER pitch=15") == :preferred(:pitch(:fifteen))
expect parse("PREFER pitch=17") fails Refusal { code: :bad_value, .. }
expect parse("PREFER pitch=twelve") fails Refusal { code: :bad_value, .. }
expect parse("PRINTER attic") fails Refusal { code: :bad_value, .. }
expect parse("PAGES 3-1") fails Refusal { code: :bad_value, .. }
expect parse("COPIES 999") == :copies(999)
expect parse("COPIES 1000") fails Refusal { code: :bad_value, .. }
expect parse("COPIES 0") fails Refusal { code: :bad_value, .. }
expect parse("Fit") == :fit
expect parse("FIT yes") fails Refusal { code: :bad_command, .. }
expect parse(" Heading   Sales  Q4  ") == :heading(Heading("Sales  Q4"))
expect parse("HEADING \u{3000}a\u{3000} ") == :heading(Heading("\u{3000}a"))
expect parse("HEADING \u{3000} \u{3000}") fails Refusal { code: :bad_command, .. }
expect parse("HEADING a\t\u{3000}") fails Refusal { code: :bad_text, .. }
expect parse("HEADINGS a") fails Refusal { code: :bad_command, .. }
expect parse("HEADING\ta") fails Refusal { code: :bad_text, .. }
expect parse("HEADING a\u{c}") fails Refusal { code: :bad_text, .. }
expect parse(concat(["HEADING a", [0xff]])) fails Refusal { code: :bad_text, .. }
expect parse("PRINTERS") == :list_printers
expect parse("  Quit ") == :quit
expect parse("") fails Refusal { code: :bad_command, .. }
expect parse("QUIT now") fails Refusal { code: :bad_command, .. }
expect parse([0xff]) fails Refusal { code: :bad_command, .. }
