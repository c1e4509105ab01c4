// Parses the lines that a caller sends.
import ./refusal { Refusal }

pub type Command = list_printers | quit

pub fn parse(line: [u8]) -> Command fails Refusal {
  text = line.utf8_lossy().lower_ascii()
  match text.words().list() {
    ["printers"] => :list_printers
    ["quit"] => :quit
    else => fail Refusal(:bad_command, "unknown command, or wrong number of arguments")
  }
}

expect parse("PRINTERS") == :list_printers
expect parse("  Quit ") == :quit
expect parse("") fails Refusal { code: :bad_command, .. }
expect parse("QUIT now") fails Refusal { code: :bad_command, .. }
expect parse([0xff]) fails Refusal { code: :bad_command, .. }
