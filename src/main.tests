// What the tests in scenes/ share. They run the real main on a simulated network and clock.
import net
import tasks
import server/scenarios { write_bytes }

pub fn with_server(scenario: fn()) {
  scenarios.run(main, settings: ["--listen", "127.0.0.1:8090"], scenario)
}

// Callers that read whatever arrives

// Sends text on the named connection, which stays open, and returns what arrives within a second.
pub fn send(connection: Str, text: Str) -> Text {
  write_bytes(connection, text, 1s).bytes().utf8_lossy()
}

// Sends bytes on a connection that the server then has to close, and returns all of its replies.
pub fn send_until_closed(bytes: [u8], connection: Str = "last") -> Text {
  reply = write_bytes(connection, bytes, 1s)
  expect reply.is_closed()
  scenarios.close(connection)
  reply.bytes().utf8_lossy()
}

pub data JobReplies {
  quote: Text,        // the reply to the closing dot, which may be an error
  sheets: Text = "",  // the reply to CONFIRM
}

// Runs a job on a new connection, and confirms it once it's quoted. Each option has to be taken.
// The body comes without its closing dot.
pub fn run_job(printer: Str, options: Str, body: Str, connection: Str = "job") -> JobReplies {
  reply = write_bytes(connection, "PRINTER {printer}\n{options}DATA\n{body}.\n", 1s)
  replies = reply.bytes().utf8_lossy()
  before_quote = "OK\n".repeat(options.count("\n") + 1) + go_ahead
  expect replies.starts_with(before_quote)
  quote = replies.trim_prefix(before_quote)
  if quote.starts_with("ERROR ") {
    expect reply.is_closed()
    scenarios.close(connection)
    return JobReplies { quote }
  }

  rest = send_until_closed("CONFIRM\nQUIT\n", connection)
  expect rest.ends_with("OK bye\n")
  JobReplies { quote, sheets: rest.trim_suffix("OK bye\n") }
}

// Confirms a job of 5,000 sheets, and stops reading partway through them.
pub fn start_long_print(connection: Str) {
  _ = send(connection, "PRINTER desk\nCOPIES 50\nDATA\n{numbered_pages(100)}.\n")
  expect not write_bytes(connection, "CONFIRM\n", 0s).bytes().contains("OK printed")
}

// Callers that read only when they're told to

// Unlike a named connection, this one reads nothing until it's told to.
pub fn connect() -> net.Conn { net.connect("127.0.0.1", scenarios.port) }

pub fn write(caller: net.Conn, text: Str) { expect Net.write(caller, text) is :sent }

// Returns all the replies, which have to end without a reset or a second's pause.
pub fn read_to_end(caller: net.Conn) -> Text {
  var replies = List<u8>()
  loop {
    outcome = tasks.limit_waits(1s, () => Net.read(caller, edit replies, 1 << 20))
    if outcome is :closed { return replies.utf8_lossy() }
    expect outcome is :ok(_)
  }
}

// Replies

pub const go_ahead = "OK send the document, and then a line with only a dot\n"
pub const not_between_jobs = "ERROR out_of_order expected PRINTERS, PRINTER or QUIT\n"
pub const not_after_quote = "ERROR out_of_order expected CONFIRM or CANCEL\n"
pub const too_many_pages = "ERROR too_large the document is over 10000 pages\n"
pub const timed_out = "ERROR timeout waited too long for input\n"

// The quote for `wide_table` on the default settings.
pub const wrapped_table_quote = """
  SETTINGS paper=a4 sides=one staple=no punch=no orientation=portrait pitch=12
  WRAPPED 300 WIDEST 132 COLUMNS 87
  PAGES 10 OF 10
  OK quote sheets=10

  """

// Documents

pub const wide_space = "\u{3000}"

pub fn xs(count: Size) -> Text { "x".repeat(count) }

// A document whose pages say p1, p2 and so on.
pub fn numbered_pages(count: Size) -> Text {
  List.filled_by(count, at => "p{at + 1}\u{c}\n").join("")
}

// A document of 300 lines of 132 columns.
pub fn wide_table() -> Text { "{xs(132)}\n".repeat(300) }
