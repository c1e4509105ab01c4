// These tests run the real main on a simulated network and clock.
import net
import tasks
import server/scenarios { checkpoint, send_sigterm, wait, write_bytes }
import ./command { Command }
import ./model
import ./refusal { Code }

fn with_server(scenario: fn()) {
  scenarios.run(main, settings: ["--listen", "127.0.0.1:8090"], scenario)
}

// Sends text on the named connection, which stays open, and returns what arrives within a second.
fn send(connection: Str, text: Str) -> Text {
  write_bytes(connection, text, 1s).bytes().utf8_lossy()
}

// Sends text on a connection that the server then has to close, and returns all of its replies.
fn send_until_closed(text: Str, connection: Str = "last") -> Text {
  reply = write_bytes(connection, text, 1s)
  expect reply.is_closed()
  scenarios.close(connection)
  reply.bytes().utf8_lossy()
}

data JobReplies {
  quote: Text,        // the reply to the closing dot, which may be an error
  sheets: Text = "",  // the reply to CONFIRM
}

// Runs a job on a new connection, and confirms it once it's quoted. Each option has to be taken.
// The body comes without its closing dot.
fn run_job(printer: Str, options: Str, body: Str, connection: Str = "job") -> JobReplies {
  reply = write_bytes(connection, "PRINTER {printer}\n{options}DATA\n{body}.\n", 1s)
  replies = reply.bytes().utf8_lossy()
  before_quote = "OK\n".repeat(options.count("\n") + 1) + go_ahead
  expect replies.starts_with(before_quote)
  quote = replies.trim_prefix(before_quote)
  if quote.starts_with("ERROR ") {
    expect reply.is_closed()
    scenarios.close(connection)
    return JobReplies { quote }
  }

  rest = send_until_closed("CONFIRM\nQUIT\n", connection)
  expect rest.ends_with("OK bye\n")
  JobReplies { quote, sheets: rest.trim_suffix("OK bye\n") }
}

// Confirms a job of 5,000 sheets, and stops reading partway through them.
fn start_long_print(connection: Str) {
  _ = send(connection, "PRINTER desk\nCOPIES 50\nDATA\n{numbered_pages(100)}.\n")
  expect not write_bytes(connection, "CONFIRM\n", 0s).bytes().contains("OK printed")
}

const go_ahead = "OK send the document, and then a line with only a dot\n"
const not_between_jobs = "ERROR out_of_order expected PRINTERS, PRINTER or QUIT\n"
const not_after_quote = "ERROR out_of_order expected CONFIRM or CANCEL\n"
const too_many_pages = "ERROR too_large the document is over 10000 pages\n"
const timed_out = "ERROR timeout waited too long for input\n"

fn xs(count: Size) -> Text { "x".repeat(count) }

// A document whose pages say p1, p2 and so on.
fn numbered_pages(count: Size) -> Text { List.filled_by(count, at => "p{at + 1}\u{c}\n").join("") }

// A document of 300 lines of 132 columns.
fn wide_table() -> Text { "{xs(132)}\n".repeat(300) }

test "lists the printers" with scenarios {
  with_server(() => {
    expect send_until_closed("PRINTERS\r\nQUIT\r\n") == """
      PRINTER desk paper=a4,letter sides=one staple=no punch=no orientation=portrait,landscape pitch=12,15
      PRINTER office paper=a4,a5,letter,legal sides=one,two,booklet staple=no,yes punch=no orientation=portrait,landscape pitch=12,15,20
      PRINTER press paper=a4,a3,letter,tabloid sides=one,two,booklet staple=no,yes punch=no,yes orientation=portrait,landscape pitch=12,15,20
      OK
      OK bye

      """
  })
}

test "nothing runs after a bad line" with scenarios {
  with_server(() => {
    expect send_until_closed("HELLO\nPRINTERS\n")
      == "ERROR bad_command unknown command, or wrong number of arguments\n"
    expect send_until_closed(xs(65_537) + "\nPRINTERS\n")
      == "ERROR too_large a line is over 65536 bytes\n"
  })
}

test "a requirement that can't be met ends the job at once" with scenarios {
  with_server(() => {
    expect send_until_closed("PRINTER desk\nPREFER punch=yes\nREQUIRE sides=two\nDATA\na\n.\n")
      == "OK\nOK\nERROR unsupported desk lacks sides=two\n"
    expect send_until_closed("PRINTER office\nREQUIRE sides=booklet\nREQUIRE staple=yes\n")
      == "OK\nOK\nERROR conflict office can't combine staple=yes with sides=booklet\n"
    expect send_until_closed("PRINTER desk\nREQUIRE pitch=20\n")
      == "OK\nERROR unsupported desk lacks pitch=20\n"
    expect send_until_closed(
      "PRINTER press\nREQUIRE sides=booklet\nREQUIRE orientation=landscape\n"
    ) == "OK\nOK\nERROR conflict press can't combine orientation=landscape with sides=booklet\n"
  })
}

test "a requirement that isn't understood ends the job too" with scenarios {
  choice = each("color=yes", "punch", "punch=", "punch=maybe", "punch=yes=no")
  with_server(() => {
    expect send_until_closed("PRINTER press\nREQUIRE {choice}\nDATA\na\n.\nCONFIRM\n")
      == "OK\nERROR bad_value no such option or value\n"
  })
}

test "options belong to one job" with scenarios {
  with_server(() => {
    expect send("a", "PRINTER desk\nREQUIRE paper=a4\nCANCEL\n") == "OK\nOK\nOK canceled\n"
    expect send("a", "PRINTER desk\nREQUIRE paper=letter\n") == "OK\nOK\n"
    expect send_until_closed("REQUIRE paper=a4\n") == not_between_jobs
  })
}

test "quotes the settings, the dropped preferences and the sheets" with scenarios {
  with_server(() => {
    expect send("a", "PRINTER office\nPREFER paper=a3\nPREFER staple=yes\n") == "OK\nOK\nOK\n"
    expect send("a", "PREFER paper=letter\nREQUIRE sides=booklet\n") == "OK\nOK\n"
    expect send("a", "PAGES 2-3,5-\nCOPIES 3\nDATA\n") == "OK\nOK\n" + go_ahead
    expect send("a", "{numbered_pages(7)}.\n") == """
      SETTINGS paper=letter sides=booklet staple=no punch=no orientation=portrait pitch=12
      DROPPED paper=a3 unsupported
      DROPPED staple=yes conflict
      PAGES 5 OF 7
      OK quote sheets=6

      """
    expect send("a", "CANCEL\n") == "OK canceled\n"
  })
}

test "a requirement holds against any preference, and against a later requirement" with scenarios {
  with_server(() => {
    for (required, other) in [
      ("paper=a4", "paper=a3"),
      ("paper=a3", "paper=a4"),
      ("sides=one", "sides=two"),
      ("sides=two", "sides=one"),
      ("staple=no", "staple=yes"),
      ("staple=yes", "staple=no"),
      ("punch=no", "punch=yes"),
      ("punch=yes", "punch=no"),
      ("orientation=portrait", "orientation=landscape"),
      ("orientation=landscape", "orientation=portrait"),
      ("pitch=12", "pitch=20"),
      ("pitch=15", "pitch=12"),
    ] {
      job = "PRINTER press\nPREFER {other}\nREQUIRE {required}\nDATA\na\n.\nCANCEL\nQUIT\n"
      replies = send_until_closed(job).lines()
      expect replies[4].words().has(required)
      expect replies[5] == "DROPPED {other} conflict"
      expect send_until_closed("PRINTER press\nREQUIRE {required}\nREQUIRE {other}\n")
        == "OK\nOK\nERROR conflict press can't combine {other} with {required}\n"
    }
  })
}

test "a later PAGES or COPIES replaces an earlier one" with scenarios {
  with_server(() => {
    expect run_job("press", "PAGES 1-2\nCOPIES 3\nPAGES 3\nCOPIES 1\n", numbered_pages(4)).sheets
      == "SHEET 1 COPY 1\nFRONT PAGE 3\n|p3\nOK printed sheets=1\n"
  })
}

test "the text is wrapped for the page that was agreed" with scenarios {
  with_server(() => {
    // These fill one flat page, and take two rows each on the half-size pages of a booklet.
    body = "DATA\n" + "{xs(87)}\n".repeat(64) + ".\n"
    expect send("a", "PRINTER press\n" + body).ends_with("PAGES 1 OF 1\nOK quote sheets=1\n")
    expect send("b", "PRINTER press\nPREFER sides=booklet\n" + body)
      .ends_with("PAGES 3 OF 3\nOK quote sheets=1\n")
  })
}

const wrapped_table_quote = """
  SETTINGS paper=a4 sides=one staple=no punch=no orientation=portrait pitch=12
  WRAPPED 300 WIDEST 132 COLUMNS 87
  PAGES 10 OF 10
  OK quote sheets=10

  """

test "the quote warns of lines that are wider than the page" with scenarios {
  with_server(() => {
    expect run_job("office", "", wide_table()).quote == wrapped_table_quote
    expect run_job("office", "REQUIRE pitch=20\n", wide_table()).quote == """
      SETTINGS paper=a4 sides=one staple=no punch=no orientation=portrait pitch=20
      PAGES 3 OF 3
      OK quote sheets=3

      """
  })
}

test "the warning covers pages that aren't selected, and follows the dropped preferences"
    with scenarios {
  with_server(() => {
    body = ".{".".repeat(87)}\u{c}\n{xs(88)}\n"
    expect run_job("desk", "PAGES 1\nPREFER pitch=20\n", body).quote == """
      SETTINGS paper=a4 sides=one staple=no punch=no orientation=portrait pitch=12
      DROPPED pitch=20 unsupported
      WRAPPED 1 WIDEST 88 COLUMNS 87
      PAGES 1 OF 2
      OK quote sheets=1

      """
  })
}

test "FIT keeps a table's lines whole, for that job alone" with scenarios {
  with_server(() => {
    options = "FIT\nREQUIRE sides=two\nPAGES 2-\nfit\nCOPIES 2\n"
    expect send("a", "PRINTER office\n{options}DATA\n") == "OK\n".repeat(6) + go_ahead
    expect send("a", "{wide_table()}.\n") == """
      SETTINGS paper=a4 sides=two staple=no punch=no orientation=landscape pitch=15
      PAGES 5 OF 6
      OK quote sheets=6

      """
    row = "|{xs(132)}\n"
    var sheets = ""
    for at in 0..2 {
      for sheet in 1..=2 {
        sheets.add("SHEET {3 * at + sheet} COPY {at + 1}\n")
        sheets.add(
          "FRONT PAGE {2 * sheet}\n{row.repeat(58)}BACK PAGE {2 * sheet + 1}\n{row.repeat(58)}"
        )
      }

      sheets.add("SHEET {3 * at + 3} COPY {at + 1}\nFRONT PAGE 6\n{row.repeat(10)}BACK BLANK\n")
    }

    expect send("a", "CONFIRM\n") == sheets + "OK printed sheets=6\n"
    expect send("a", "PRINTER office\nDATA\n{wide_table()}.\n")
      == "OK\n" + go_ahead + wrapped_table_quote
  })
}

test "FIT grants the preferences that leave the page wide enough" with scenarios {
  with_server(() => {
    options = "PREFER sides=booklet\nPREFER orientation=portrait\nPREFER pitch=15\nFIT\n"
    expect run_job("office", options, wide_table()).quote == """
      SETTINGS paper=a4 sides=one staple=no punch=no orientation=portrait pitch=20
      DROPPED sides=booklet too_narrow
      DROPPED pitch=15 conflict
      PAGES 3 OF 3
      OK quote sheets=3

      """
    papers = "PREFER paper=a4\nPREFER paper=a3\nFIT\n"
    expect run_job("press", papers, "{xs(213)}\n").quote.lines()[..2] == [
      "SETTINGS paper=a4 sides=one staple=no punch=no orientation=landscape pitch=20",
      "DROPPED paper=a3 conflict",
    ]
    expect run_job("press", papers, "{xs(214)}\n").quote.lines()[..2] == [
      "SETTINGS paper=a3 sides=one staple=no punch=no orientation=landscape pitch=15",
      "DROPPED paper=a4 too_narrow",
    ]
  })
}

test "FIT refuses a document that's too wide, even on a page that isn't selected" with scenarios {
  with_server(() => {
    expect run_job("office", "FIT\nREQUIRE sides=booklet\n", wide_table()).quote
      == "ERROR too_wide line 1 needs 132 columns, and at most 96 fit\n"
    expect run_job("press", "FIT\nPAGES 1\n", "Title\u{c}\n{xs(214)}\n{xs(214)}\n").quote
      == "ERROR too_wide line 2 needs 214 columns, and at most 213 fit\n"
  })
}

test "FIT measures a line as it's printed" with scenarios {
  with_server(() => {
    expect run_job("desk", "FIT\n", "{xs(87)}{" ".repeat(50)}\n{xs(80)}\u{c}{xs(80)}\n").quote
      .ends_with("orientation=portrait pitch=12\nPAGES 2 OF 2\nOK quote sheets=2\n")
    expect run_job("desk", "FIT\n", "..{xs(86)}\r\n").quote.contains("portrait pitch=12\nPAGES")
    for line in ["\t".repeat(11) + "x", "漢".repeat(44)] {
      expect run_job("desk", "FIT\n", "{line}\n").quote.contains("landscape pitch=12\nPAGES")
    }
  })
}

test "FIT puts off no refusal that doesn't depend on the settings" with scenarios {
  with_server(() => {
    expect send_until_closed("FIT\n") == not_between_jobs
    expect send_until_closed(
      "PRINTER press\nFIT\nREQUIRE sides=booklet\nREQUIRE orientation=landscape\n"
    ) == "OK\nOK\nOK\nERROR conflict press can't combine orientation=landscape with sides=booklet\n"
    expect send_until_closed("PRINTER desk\nFIT\nDATA\n\u{1b}\n")
      == "OK\nOK\n{go_ahead}ERROR bad_text the document has the control character 0x1b\n"
  })
}

test "too many pages end a job at once, or with FIT at the closing dot" with scenarios {
  with_server(() => {
    feeds = "\u{c}".repeat(10_001) + "\n"
    expect send_until_closed("PRINTER desk\nDATA\n{feeds}") == "OK\n" + go_ahead + too_many_pages
    expect run_job("desk", "FIT\n", feeds).quote == too_many_pages
    expect run_job("desk", "FIT\n", "{feeds}{xs(161)}\n").quote
      == "ERROR too_wide line 2 needs 161 columns, and at most 160 fit\n"
    expect run_job("desk", "FIT\n", "").quote == "ERROR no_pages nothing is selected from 0 pages\n"
  })
}

// The printer, paper, sides, orientation and pitch, and then the page's columns and rows.
const page_sizes: List<(Text, Text, Text, Text, Int, Size, Size)> = [
  // These are all the portrait pages that some printer can make at pitch 12.
  ("desk", "a4", "one", "portrait", 12, 87, 64),
  ("office", "a4", "booklet", "portrait", 12, 58, 43),
  ("office", "a5", "two", "portrait", 12, 57, 43),
  ("desk", "letter", "one", "portrait", 12, 90, 60),
  ("press", "letter", "booklet", "portrait", 12, 54, 45),
  ("office", "legal", "two", "portrait", 12, 90, 78),
  ("office", "legal", "booklet", "portrait", 12, 72, 45),
  ("press", "a3", "one", "portrait", 12, 128, 93),
  ("press", "a3", "booklet", "portrait", 12, 87, 64),
  ("press", "tabloid", "two", "portrait", 12, 120, 96),
  ("press", "tabloid", "booklet", "portrait", 12, 90, 60),

  // These are turned, or set in smaller type.
  ("press", "a4", "one", "landscape", 12, 128, 43),
  ("press", "a4", "one", "portrait", 15, 109, 85),
  ("press", "a4", "one", "landscape", 20, 213, 72),
  ("press", "letter", "one", "landscape", 15, 150, 60),
  ("press", "tabloid", "one", "portrait", 20, 200, 160),
]

test "the text fills each kind of page to its edges, and no further" with scenarios {
  with_server(() => {
    for (printer, paper, sides, orientation, pitch, columns, rows) in page_sizes {
      options = "REQUIRE paper={paper}\nPREFER sides={sides}\n"
        + "PREFER orientation={orientation}\nREQUIRE pitch={pitch}\nPAGES 1\n"
      job = run_job(printer, options, "{xs(columns * rows + 1)}\n")
      expect job.quote.contains(" orientation={orientation} pitch={pitch}\n")
      expect job.quote.lines().has("PAGES 1 OF 2")
      expect job.sheets.lines().filter(line => line.starts_with("|")).map(row => row.size - 1)
        == List.filled(rows, columns)
    }
  })
}

test "a job with nothing to print is refused" with scenarios {
  with_server(() => {
    expect send_until_closed("PRINTER desk\nDATA\n.\n")
      == "OK\n{go_ahead}ERROR no_pages nothing is selected from 0 pages\n"
    expect send_until_closed("PRINTER desk\nPAGES 3-\nDATA\n{numbered_pages(2)}.\n")
      == "OK\nOK\n{go_ahead}ERROR no_pages nothing is selected from 2 pages\n"
  })
}

test "the rest of a refused document isn't run as commands" with scenarios {
  with_server(() => {
    expect send_until_closed("PRINTER desk\nDATA\n\u{1b}\nPRINTERS\n.\n")
      == "OK\n{go_ahead}ERROR bad_text the document has the control character 0x1b\n"
  })
}

test "a line that's too long refuses the whole document" with scenarios {
  with_server(() => {
    expect send_until_closed("PRINTER desk\nDATA\na\n{xs(65_537)}\n.\nCONFIRM\n")
      == "OK\n{go_ahead}ERROR too_large a line is over 65536 bytes\n"
  })
}

test "a document that trickles in gets five minutes" with scenarios {
  with_server(() => {
    _ = send("a", "PRINTER desk\nDATA\n")
    for _ in 0..6 {
      expect send("a", "line\n") == ""
      wait(50s)
    }

    expect send("a", "") == timed_out
  })
}

test "prints a booklet" with scenarios {
  with_server(() => {
    expect run_job("press", "REQUIRE sides=booklet\nPAGES 2-\n", numbered_pages(6)).sheets == """
      SHEET 1 COPY 1
      FRONT LEFT BLANK
      FRONT RIGHT PAGE 2
      |p2
      BACK LEFT PAGE 3
      |p3
      BACK RIGHT BLANK
      SHEET 2 COPY 1
      FRONT LEFT BLANK
      FRONT RIGHT PAGE 4
      |p4
      BACK LEFT PAGE 5
      |p5
      BACK RIGHT PAGE 6
      |p6
      OK printed sheets=2

      """
  })
}

test "each two-sided copy starts on a new sheet" with scenarios {
  with_server(() => {
    expect run_job("press", "PREFER sides=two\nCOPIES 2\n", "\u{c}\u{c}end\n").sheets == """
      SHEET 1 COPY 1
      FRONT PAGE 1
      BACK PAGE 2
      SHEET 2 COPY 1
      FRONT PAGE 3
      |end
      BACK BLANK
      SHEET 3 COPY 2
      FRONT PAGE 1
      BACK PAGE 2
      SHEET 4 COPY 2
      FRONT PAGE 3
      |end
      BACK BLANK
      OK printed sheets=4

      """
  })
}

fn heading_rows(text: Str, gap: Size, label: Str) -> Text { "|{text}{" ".repeat(gap)}{label}\n|\n" }

fn numbered_lines(prefix: Str, first: Size, last: Size) -> Text {
  List.filled_by(last - first + 1, at => "{prefix}line {first + at}\n").join("")
}

test "a heading takes two of each page's rows" with scenarios {
  with_server(() => {
    job = run_job("office", "HEADING Sales Q4\n", numbered_lines("", 1, 64))
    expect job.quote.ends_with("\nPAGES 2 OF 2\nOK quote sheets=2\n")
    expect job.sheets
      == "SHEET 1 COPY 1\nFRONT PAGE 1\n{heading_rows("Sales Q4", 68, "Page 1 of 2")}"
        + numbered_lines("|", 1, 62)
        + "SHEET 2 COPY 1\nFRONT PAGE 2\n{heading_rows("Sales Q4", 68, "Page 2 of 2")}"
        + numbered_lines("|", 63, 64)
        + "OK printed sheets=2\n"
    expect run_job("office", "HEADING Sales Q4\n", numbered_lines("", 1, 62) + "\u{c}\n").quote
      == """
        SETTINGS paper=a4 sides=one staple=no punch=no orientation=portrait pitch=12
        PAGES 1 OF 1
        OK quote sheets=1

        """
  })
}

test "a booklet's pages have headings, and its blanks don't" with scenarios {
  with_server(() => {
    options = "REQUIRE sides=booklet\nHEADING Budget\n"
    job = run_job("office", options, "Cover\u{c}Sales\u{c}Costs\n")
    expect job.quote.ends_with("\nPAGES 3 OF 3\nOK quote sheets=1\n")
    expect job.sheets
      == "SHEET 1 COPY 1\nFRONT LEFT BLANK\n"
        + "FRONT RIGHT PAGE 1\n{heading_rows("Budget", 41, "Page 1 of 3")}|Cover\n"
        + "BACK LEFT PAGE 2\n{heading_rows("Budget", 41, "Page 2 of 3")}|Sales\n"
        + "BACK RIGHT PAGE 3\n{heading_rows("Budget", 41, "Page 3 of 3")}|Costs\n"
        + "OK printed sheets=1\n"
  })
}

test "a heading's numbers go by the whole document, in every copy" with scenarios {
  with_server(() => {
    ninth = "FRONT PAGE 9\n{heading_rows("Stock", 70, "Page 9 of 12")}|x\n"
    tenth = "FRONT PAGE 10\n{heading_rows("Stock", 69, "Page 10 of 12")}|x\n"
    job = run_job("office", "HEADING Stock\nPAGES 9-10\nCOPIES 2\n", "x\u{c}\n".repeat(12))
    expect job.quote.ends_with("\nPAGES 2 OF 12\nOK quote sheets=4\n")
    expect job.sheets
      == "SHEET 1 COPY 1\n{ninth}SHEET 2 COPY 1\n{tenth}"
        + "SHEET 3 COPY 2\n{ninth}SHEET 4 COPY 2\n{tenth}OK printed sheets=4\n"
  })
}

test "a heading goes on the page that FIT chose" with scenarios {
  with_server(() => {
    job = run_job("office", "HEADING Ledger\nFIT\n", wide_table())
    expect job.quote.ends_with(" orientation=landscape pitch=15\nPAGES 6 OF 6\nOK quote sheets=6\n")
    var expected = ""
    for page in 1..=6 {
      expected.add("SHEET {page} COPY 1\nFRONT PAGE {page}\n")
      expected.add(heading_rows("Ledger", 143, "Page {page} of 6"))
      expected.add("|{xs(132)}\n".repeat(if page < 6 { 56 } else { 20 }))
    }

    expect job.sheets == expected + "OK printed sheets=6\n"
  })
}

test "the last heading is on every page, even an empty one, of that job alone" with scenarios {
  with_server(() => {
    body = "DATA\n\u{c}x\n.\n"
    _ = send("a", "PRINTER office\nHEADING Old\nheading   売上  May  \n{body}")
    expect send("a", "CONFIRM\n")
      == "SHEET 1 COPY 1\nFRONT PAGE 1\n{heading_rows("売上  May", 67, "Page 1 of 2")}"
        + "SHEET 2 COPY 1\nFRONT PAGE 2\n{heading_rows("売上  May", 67, "Page 2 of 2")}|x\n"
        + "OK printed sheets=2\n"
    _ = send("a", "PRINTER office\n{body}")
    expect send("a", "CONFIRM\n")
      == "SHEET 1 COPY 1\nFRONT PAGE 1\nSHEET 2 COPY 1\nFRONT PAGE 2\n|x\nOK printed sheets=2\n"
  })
}

test "a long heading keeps to one row for as long as the number fits beside it" with scenarios {
  options = each("", "FIT\n") + "HEADING {xs(75)}\nPAGES 1\n"
  with_server(() => {
    (start, end) = ("SHEET 1 COPY 1\nFRONT PAGE 1\n", "OK printed sheets=1\n")
    nine = run_job("office", options, "a\n".repeat(9 * 62))
    expect nine.quote.ends_with("\nPAGES 1 OF 9\nOK quote sheets=1\n")
    expect nine.sheets == start + heading_rows(xs(75), 1, "Page 1 of 9") + "|a\n".repeat(62) + end

    // These would be ten pages, but the row for the longer number makes them eleven.
    eleven = run_job("office", options, "a\n".repeat(10 * 62))
    expect eleven.quote.ends_with("\nPAGES 1 OF 11\nOK quote sheets=1\n")
    expect eleven.sheets
      == "{start}|{xs(75)}\n" + heading_rows("", 75, "Page 1 of 11") + "|a\n".repeat(61) + end
  })
}

test "a heading that's wider than the page is wrapped, and changes no setting" with scenarios {
  options = each("", "FIT\n") + "HEADING {xs(80)} {xs(20)}\n"
  with_server(() => {
    job = run_job("office", options, "a\n".repeat(62))
    expect job.quote == """
      SETTINGS paper=a4 sides=one staple=no punch=no orientation=portrait pitch=12
      PAGES 2 OF 2
      OK quote sheets=2

      """
    heading = "|{xs(80)}\n{heading_rows(xs(20), 56, "Page 2 of 2")}"
    expect job.sheets.ends_with("FRONT PAGE 2\n{heading}|a\nOK printed sheets=2\n")
  })
}

test "a heading may take all but one of a page's rows" with scenarios {
  options = each("", "FIT\n") + "HEADING {xs(61 * 87 + 75)}"
  with_server(() => {
    no_room = "ERROR too_large the heading leaves no room on the page\n"
    expect run_job("office", "{options}\n", "a\n".repeat(9)).quote.contains("PAGES 9 OF 9\n")
    expect run_job("office", "{options}\n", "a\n".repeat(10)).quote == no_room
    expect run_job("office", "{options}x\n", "a\n").quote == no_room
  })
}

test "too many pages end a job at once, unless the heading's height depends on them"
    with scenarios {
  with_server(() => {
    feeds = "\u{c}".repeat(10_001) + "\n"
    expect send_until_closed("PRINTER desk\nHEADING {xs(67)}\nDATA\n{feeds}")
      == "OK\nOK\n" + go_ahead + too_many_pages
    expect run_job("desk", "HEADING {xs(68)}\n", feeds).quote == too_many_pages
  })
}

test "a heading that's empty, isn't text or is out of place is refused at once" with scenarios {
  with_server(() => {
    for line in ["HEADING", "HEADING   "] {
      expect send_until_closed("PRINTER office\n{line}\n")
        == "OK\nERROR bad_command expected the heading's text\n"
    }

    expect send_until_closed("PRINTER office\nHEADING a\tb\n")
      == "OK\nERROR bad_text the heading has the control character 0x09\n"
    expect send_until_closed("HEADING Sales\n") == not_between_jobs
    expect send_until_closed("PRINTER office\nDATA\na\n.\nHEADING Sales\n")
      .ends_with("OK quote sheets=1\n{not_after_quote}")
  })
}

const wide_space = "\u{3000}"

test "ideographic spaces at the end of a line take no width" with scenarios {
  with_server(() => {
    padded = run_job("office", "", "ab{wide_space.repeat(50)}\n".repeat(64))
    plain_quote = run_job("office", "", "ab\n").quote
    expect plain_quote.ends_with(
      " orientation=portrait pitch=12\nPAGES 1 OF 1\nOK quote sheets=1\n"
    )
    expect padded.quote == plain_quote
    expect run_job("office", "FIT\n", "ab{wide_space.repeat(110)}\n").quote == plain_quote
    expect padded.sheets
      == "SHEET 1 COPY 1\nFRONT PAGE 1\n{"|ab\n".repeat(64)}OK printed sheets=1\n"
  })
}

test "ideographic spaces are dropped after a heading and before a form feed, but not elsewhere"
    with scenarios {
  with_server(() => {
    body = "□a□b\nc□ \t□\u{c}□\n".replace("□", wide_space)
    job = run_job("office", "HEADING Sales{wide_space.repeat(50)}\n", body)
    expect job.quote.ends_with("\nPAGES 1 OF 1\nOK quote sheets=1\n")
    expect job.sheets
      == "SHEET 1 COPY 1\nFRONT PAGE 1\n"
        + heading_rows("Sales", 71, "Page 1 of 1")
        + "|{wide_space}a{wide_space}b\n|c\nOK printed sheets=1\n"
  })
}

test "a document's lines are never taken for the protocol's" with scenarios {
  with_server(() => {
    job = "PRINTER press\nDATA\n..\r\n...a\n.5\n\nCONFIRM\nOK\nGET / HTTP/1.1\n.\r\n"
    expect send("a", job).contains("\nOK quote ")
    expect send("a", "CONFIRM\n")
      == "SHEET 1 COPY 1\nFRONT PAGE 1\n|.\n|..a\n|.5\n|\n|CONFIRM\n|OK\n|GET / HTTP/1.1\nOK printed sheets=1\n"
  })
}

test "one confirmation prints the quoted job once" with scenarios {
  with_server(() => {
    job = "PRINTER desk\nDATA\na\n.\n"
    expect send_until_closed(job + "CANCEL\nCONFIRM\n")
      .ends_with("sheets=1\nOK canceled\n{not_between_jobs}")
    expect send_until_closed(job + "CONFIRM\nCONFIRM\n")
      .ends_with("OK printed sheets=1\n{not_between_jobs}")
    expect send_until_closed(job + "COPIES 2\nCONFIRM\n")
      .ends_with("OK quote sheets=1\n{not_after_quote}")
  })
}

const not_an_option =
  "ERROR out_of_order expected REQUIRE, PREFER, PAGES, COPIES, FIT, HEADING, DATA or CANCEL\n"

test "an error among a job's options lists HEADING with the others" with scenarios {
  with_server(() => {
    expect send_until_closed("PRINTER desk\nQUIT\n") == "OK\n{not_an_option}"
  })
}

// A line with the same kind of command. A new kind doesn't compile until it's listed here.
table line_like(given: Command) -> Str {
  :list_printers => "PRINTERS"
  :printer(_)    => "PRINTER desk"
  :required(_)   => "REQUIRE paper=a4"
  :preferred(_)  => "PREFER paper=a4"
  :pages(_)      => "PAGES 1"
  :copies(_)     => "COPIES 2"
  :fit           => "FIT"
  :heading(_)    => "HEADING Sales"
  :document      => "DATA"
  :confirm       => "CONFIRM"
  :cancel        => "CANCEL"
  :quit          => "QUIT"
}

test "an error names a command as expected exactly when it would have been taken" (given: Command)
    with scenarios {
  (start, mistake) =
    each(("", "CANCEL"), ("PRINTER desk\n", "QUIT"), ("PRINTER desk\nDATA\na\n.\n", "QUIT"))
  line = line_like(given)
  with_server(() => {
    (_, list) = send_until_closed("{start}{mistake}\n").cut_text("ERROR out_of_order expected ")
    names = (list else panic("the mistake was taken")).replace(",", "")
    is_taken = not send("a", "{start}{line}\n").contains("ERROR")
    expect names.words().has(line.cut(' ').0) == is_taken
  })
}

test "nothing is printed for a CONFIRM that's early, misspelled or cut off" with scenarios {
  with_server(() => {
    expect send_until_closed("PRINTER desk\nCONFIRM\nDATA\na\n.\n") == "OK\n{not_an_option}"
    job = "PRINTER desk\nDATA\na\n.\n"
    for line in ["", "YES", "CONFIRMED", "CONFIRM no"] {
      expect send_until_closed("{job}{line}\n").ends_with(
        "OK quote sheets=1\nERROR bad_command unknown command, or wrong number of arguments\n"
      )
    }

    expect send("a", job + "CONFIRM").ends_with("OK quote sheets=1\n")
    wait(61s)
    expect send("a", "") == timed_out
  })
}

test "a job that's waiting to be confirmed belongs to its own connection" with scenarios {
  with_server(() => {
    expect send("a", "PRINTER desk\nDATA\na\n.\n").ends_with("OK quote sheets=1\n")
    expect send_until_closed("CONFIRM\n") == not_between_jobs
    expect send("a", "") == ""
    scenarios.close("a")
    expect send("a", "CONFIRM\n") == not_between_jobs
  })
}

fn expect_models_replies(printer: model.Printer, requests: [model.Request], text: Str) {
  replies = send_until_closed(model.script(printer, requests, text))
  (before, error) = replies.cut_text("\nERROR ")
  without_message = if error is some(rest) { "{before}\nERROR {rest.cut(' ').0}" } else { replies }
  expect without_message == model.replies(printer, requests, text)
}

type Requests = List<model.Request> where it.size <= 8
type Pieces = List<model.Piece> where it.size <= 40

test "a whole job gets the model's replies" (
  printer: model.Printer,
  requests: Requests,
  pieces: Pieces,
) with scenarios {
  with_server(() => {
    // Repeating the text makes lines that wrap, and pages that fill up.
    text = pieces.map(piece => model.spelling(piece)).join("")
    expect_models_replies(printer, requests, "{text.repeat(5)}\n".repeat(4))
  })
}

type Preferences = List<model.Value> where it.size <= 6
type LineWidth = Int where 50 <= it <= 325

test "a job with FIT gets the model's replies" (
  printer: model.Printer,
  required: model.Value?,
  preferred: Preferences,
  width: LineWidth,
) with scenarios {
  with_server(() => {
    var requests = preferred.map(value => model.Request.preferred(value)) + [:fit]
    if required is some(value) { requests.push(:required(value)) }
    expect_models_replies(printer, requests, "Title\n{xs(width - 2)} y  \n".repeat(25))
  })
}

test "a heading near the page's width gets the model's replies, on either side of ten pages"
    with scenarios {
  fit: List<model.Request> = each([], [:fit])
  with_server(() => {
    for columns in 36..=62 {
      for line_count in [9 * 40, 9 * 40 + 1, 9 * 41, 9 * 41 + 1] {
        expect_models_replies(
          :office,
          fit + [:required(:booklet), :heading(columns), :pages(:single(1), :onward(9))],
          "a\n".repeat(line_count),
        )
      }
    }
  })
}

test "with FIT, every pair of choices gets the model's replies" with scenarios {
  (printer, width) = (each(model.Printer.all), each(88, 132, 214))
  with_server(() => {
    for a in model.Value.all {
      for b in model.Value.all {
        expect_models_replies(printer, [:preferred(a), :fit, :required(b)], "{xs(width)}\n")
        expect_models_replies(printer, [:fit, :preferred(a), :preferred(b)], "{xs(width)}\n")
      }
    }
  })
}

test "every pair of choices gets the model's replies" with scenarios {
  printer = each(model.Printer.all)
  with_server(() => {
    for a in model.Value.all {
      for b in model.Value.all {
        expect_models_replies(printer, [:required(a), :required(b)], "x\n")
        expect_models_replies(printer, [:preferred(a), :required(b)], "x\n")
        expect_models_replies(printer, [:preferred(a), :preferred(b)], "x\n")
      }
    }
  })
}

test "callers at the same time each get their own job" with scenarios {
  with_server(() => {
    replies = simulate(
      only: [],
      () => tasks.map_index(3, at => run_job("press", "", "{at}\n", "caller-{at}").sheets),
    )
    for at, text in replies {
      expect text == "SHEET 1 COPY 1\nFRONT PAGE 1\n|{at}\nOK printed sheets=1\n"
    }
  })
}

test "a caller that stops reading or hangs up leaves the others alone" with scenarios {
  with_server(() => {
    _ = send("gone", "PRINTER desk\nCOPIES 5\nDATA\nunfinished\n")
    scenarios.close("gone")
    _ = send("stalled", "PRINTER desk\nCOPIES 999\nDATA\n{numbered_pages(100)}.\n")
    expect not write_bytes("stalled", "CONFIRM\n", 0s).bytes().contains("OK printed")
    expect run_job("press", "", "a\n").sheets
      == "SHEET 1 COPY 1\nFRONT PAGE 1\n|a\nOK printed sheets=1\n"
  })
}

test "a caller may send its next job before it reads the last one's sheets" with scenarios {
  with_server(() => {
    job = "PRINTER desk\nDATA\n" + "{xs(79)}\n".repeat(64 * 50) + ".\nCONFIRM\n"
    expect send_until_closed("{job}{job}QUIT\n").count("OK printed sheets=50\n") == 2
  })
}

test "a caller may send 12 MiB beyond a reply that it hasn't read" with scenarios {
  with_server(() => {
    start_long_print("a")
    ahead = "PRINTERS{" ".repeat(65_536 - 9)}\n".repeat(192)
    expect ahead.size == 12 << 20
    expect send("a", ahead).count("PRINTER desk ") == 192
  })
}

// Unlike a named connection, this one reads nothing until it's told to.
fn connect() -> net.Conn { net.connect("127.0.0.1", scenarios.port) }

fn write(caller: net.Conn, text: Str) { expect Net.write(caller, text) is :sent }

// Sends the rest of a document a line at a time.
fn trickle(caller: net.Conn, line_count: Size, gap: Duration) {
  for _ in 0..line_count {
    wait(gap)
    write(caller, "a\n")
  }
}

// Returns all the replies, which have to end without a reset or a second's pause.
fn read_to_end(caller: net.Conn) -> Text {
  var replies = List<u8>()
  loop {
    outcome = tasks.limit_waits(1s, () => Net.read(caller, edit replies, 1 << 20))
    if outcome is :closed { return replies.utf8_lossy() }
    expect outcome is :ok(_)
  }
}

fn job_of(sheets: Size) -> Text {
  "PRINTER office\nDATA\n" + "{xs(63)}\n".repeat(64 * sheets) + ".\nCONFIRM\n"
}

// Checks that all of `job_of(sheets)` arrives, and returns the replies that follow it.
fn read_past_job(caller: net.Conn, sheets: Size) -> Text {
  replies = read_to_end(caller)
  (job, rest) = replies.cut_text("OK printed sheets={sheets}\n")
  expect job.count("\nSHEET ") == sheets and job.count("|{xs(63)}\n") == 64 * sheets
  rest else panic("the job has no OK printed")
}

test "a refused job that's sent slowly leaves the one before it its sheets" with scenarios {
  (start, replies) = each(
    ("REQUIRE punch=yes\nDATA\n", "ERROR unsupported office lacks punch=yes\n"),
    ("DATA\n\u{1}\n", "{go_ahead}ERROR bad_text the document has the control character 0x01\n"),
    ("DATA\n{xs(70_000)}\n", "{go_ahead}ERROR too_large a line is over 65536 bytes\n"),
  )

  // The simulated network holds 10 sheets, so the server goes on while they're unread.
  sheets = each(10, 50, 100)
  (line_count, gap) = each((15, 1s), (1, 45s), (6, 45s))
  with_server(() => {
    caller = connect()
    write(caller, "{job_of(sheets)}PRINTER office\n{start}")
    trickle(caller, line_count, gap)
    write(caller, ".\nCONFIRM\nQUIT\n")
    expect read_past_job(caller, sheets) == "OK\n{replies}"
  })
}

test "a good job that's sent slowly is printed, and so is the one before it" with scenarios {
  (line_count, sheets) = each((90, 2), (280, 5))
  with_server(() => {
    caller = connect()
    write(caller, job_of(1563) + "PRINTER office\nDATA\n")
    trickle(caller, line_count, 1s)
    write(caller, ".\nCONFIRM\nQUIT\n")
    replies = read_past_job(caller, 1563)
    expect replies.count("|a\n") == line_count
    expect replies.ends_with("OK printed sheets={sheets}\nOK bye\n")
  })
}

// What earns each error after `PRINTER office`, if what's sent can earn it at all.
fn mistakes(code: Code) -> List<Text> {
  match code {
    :bad_command => ["HELLO\n"]
    :bad_value => ["COPIES 0\n"]
    :out_of_order => ["CONFIRM\n", "DATA\na\n.\nDATA\n", "CANCEL\nDATA\n"]
    :unsupported => ["REQUIRE punch=yes\n"]
    :conflict => ["REQUIRE sides=booklet\nREQUIRE staple=yes\n"]
    :bad_text => ["DATA\n\u{1}\n", "HEADING \u{1}\n"]
    :no_pages => ["DATA\n.\n"]
    :too_large => [xs(70_000), "DATA\n{xs(70_000)}\n", "DATA\n{"\u{c}".repeat(10_001)}\n"]
    :too_wide => ["FIT\nDATA\n{xs(214)}\n.\n"]
    :timeout | :busy | :shutting_down => []
  }
}

type SheetCount = Int where 1 <= it <= 40
type SilentSeconds = Int where 1 <= it <= 59
type SendingSeconds = Int where 0 <= it <= 299

test "a caller that sends a job ahead, at any pace, gets the replies of one that waits its turn" (
  sheets: SheetCount,
  gap: SilentSeconds,
  sending: SendingSeconds,
  before_reading: SilentSeconds,
) with scenarios {
  good: List<Text> = ["DATA\na\n", "FIT\nHEADING Log\nDATA\na\n"]
  start = "PRINTER office\n" + each(good + Code.all.flat_map(code => mistakes(code)))
  (line_count, end) = (sending / gap, ".\nCONFIRM\nQUIT\n")
  with_server(() => {
    caller = connect()
    write(caller, job_of(sheets) + start)
    trickle(caller, line_count, Duration.from_seconds(gap))
    write(caller, end)
    wait(Duration.from_seconds(before_reading))
    expect read_past_job(caller, sheets)
      == send_until_closed(start + "a\n".repeat(line_count) + end)
  })
}

test "a caller that's reading gets an error and the end of the replies at once" with scenarios {
  with_server(() => {
    caller = connect()
    write(caller, "PRINTER office\nREQUIRE punch=yes\n")
    expect read_to_end(caller) == "OK\nERROR unsupported office lacks punch=yes\n"
  })
}

// Whether the server has closed its socket, which only shows in a later write.
fn is_cut_off(caller: net.Conn) -> Bool {
  _ = Net.write(caller, "a\n")
  wait(100ms)
  Net.write(caller, "a\n") is :closed
}

test "a refused caller is cut off if it's silent, sends for too long or sends too much"
    with scenarios {
  (ahead, line_count, silence) = each((0, 0, 63s), (0, 6, 10s), (13 << 20, 0, 3s))
  with_server(() => {
    caller = connect()
    write(caller, "HELLO\n" + xs(ahead))
    expect read_to_end(caller).starts_with("ERROR bad_command")
    trickle(caller, line_count, 49s)
    wait(silence)
    expect is_cut_off(caller)
  })
}

test "replies may wait unread for six minutes, and no longer" with scenarios {
  with_server(() => {
    (late, too_late) = (connect(), connect())
    write(late, job_of(50) + "QUIT\n")
    write(too_late, job_of(50) + "QUIT\n")
    wait(359s)
    expect read_past_job(late, 50) == "OK bye\n"
    wait(3s)
    expect is_cut_off(too_late)
  })
}

test "a shutdown doesn't wait for a refused caller" with scenarios {
  with_server(() => {
    caller = connect()
    write(caller, "HELLO\n")
    expect read_to_end(caller).starts_with("ERROR bad_command")
    write(caller, "half a line")
    since = checkpoint()
    send_sigterm()
    expect since.exit_codes() == [0]
    expect checkpoint().at - since.at < 1000
  })
}

test "a silent caller is told why it's cut off" with scenarios {
  with_server(() => {
    _ = send("a", "PRINTERS\n")
    wait(61s)
    expect send("a", "") == timed_out
  })
}

test "a shutdown doesn't wait for an idle caller" with scenarios {
  with_server(() => {
    _ = send("a", "PRINTERS\n")
    since = checkpoint()
    send_sigterm()
    expect since.exit_codes() == [0]
    expect checkpoint().at - since.at < 1000
    expect send("a", "") == "ERROR shutting_down try again later\n"
  })
}

test "a shutdown refuses a document that's still arriving" with scenarios {
  with_server(() => {
    _ = send("a", "PRINTER desk\nDATA\nunfinished\n")
    send_sigterm()
    expect send("a", "") == "ERROR shutting_down try again later\n"
  })
}

test "a shutdown lets a job finish printing" with scenarios {
  with_server(() => {
    start_long_print("a")
    tasks.all(
      () => send_sigterm(),
      () => {
        wait(2s)
        expect send("a", "")
          .contains("SHEET 5000 COPY 50\nFRONT PAGE 100\n|p100\nOK printed sheets=5000\n")
      },
    )
  })
}

test "a shutdown resets a job that doesn't finish in time" with scenarios {
  with_server(() => {
    start_long_print("a")
    since = checkpoint()
    send_sigterm()
    expect since.exit_codes() == [0]
    expect checkpoint().at - since.at <= 4000
    reply = write_bytes("a", "", 1s)
    expect reply.end is :truncated and not reply.bytes().contains("OK printed")
  })
}
