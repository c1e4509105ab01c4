// Sends replies, and reads lines as commands or as a document's.
import server/listener
import ../command { Command }
import ./limits { max_line_bytes, max_sent_ahead }

pub fn send(edit connection: listener.Connection, text: Str) {
  connection.send_while_reading(text, max_sent_ahead)
}

pub fn read_command(edit connection: listener.Connection) -> Command {
  // No line is skipped, and none is taken for another command.
  claim if succeeds {
    listener.Connection.read_line.calls.size == 1
      and last listener.Connection.read_line returned line
      and command.parse(line) == result
  }

  connection.mark_idle()
  command.parse(connection.read_line(max_line_bytes))
}

// Returns none for the closing dot.
pub fn read_document_line(edit connection: listener.Connection) -> List<u8>? {
  var line = connection.read_line(max_line_bytes)
  if line == "." { return none }

  // A leading dot is doubled, as in SMTP. One that a caller forgot to double is kept.
  if line.starts_with("..") { line.remove(0) }
  line
}

// Reading went on to the closing dot, and no line was left out because it couldn't be read.
pub spec fn has_whole_document() -> Bool {
  listener.Connection.read_line never failed
    and last listener.Connection.read_line returned line
    and line == "."
}

pub spec fn lines_received() -> [List<u8>] {
  listener.Connection.read_line.calls.flat_map(call => lines_sent(call.result else []))
}

// The closing dot and the first of two leading dots are the protocol's, and not the document's.
spec fn lines_sent(line: [u8]) -> [List<u8>] {
  is_escaped = line.size >= 2 and line[0] == '.' and line[1] == '.'
  if line == "." { [] } else if is_escaped { [line[1..]] } else { [line] }
}
