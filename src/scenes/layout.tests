// How a document is wrapped, paged and put on sheets, and what the quote says of that.
import server/scenarios
import ../main {
  go_ahead, numbered_pages, run_job, send, send_until_closed, wide_space, wide_table, with_server,
  wrapped_table_quote, xs,
}

test "the text is wrapped for the page that was agreed" with scenarios {
  with_server(() => {
    // These fill one flat page, and take two rows each on the half-size pages of a booklet.
    body = "DATA\n" + "{xs(87)}\n".repeat(64) + ".\n"
    expect send("a", "PRINTER press\n" + body).ends_with("PAGES 1 OF 1\nOK quote sheets=1\n")
    expect send("b", "PRINTER press\nPREFER sides=booklet\n" + body)
      .ends_with("PAGES 3 OF 3\nOK quote sheets=1\n")
  })
}

// The printer, paper, sides, orientation and pitch, and then the page's columns and rows.
const page_sizes: List<(Text, Text, Text, Text, Int, Size, Size)> = [
  // These are all the portrait pages that some printer can make at pitch 12.
  ("desk", "a4", "one", "portrait", 12, 87, 64),
  ("office", "a4", "booklet", "portrait", 12, 58, 43),
  ("office", "a5", "two", "portrait", 12, 57, 43),
  ("desk", "letter", "one", "portrait", 12, 90, 60),
  ("press", "letter", "booklet", "portrait", 12, 54, 45),
  ("office", "legal", "two", "portrait", 12, 90, 78),
  ("office", "legal", "booklet", "portrait", 12, 72, 45),
  ("press", "a3", "one", "portrait", 12, 128, 93),
  ("press", "a3", "booklet", "portrait", 12, 87, 64),
  ("press", "tabloid", "two", "portrait", 12, 120, 96),
  ("press", "tabloid", "booklet", "portrait", 12, 90, 60),

  // These are turned, or set in smaller type.
  ("press", "a4", "one", "landscape", 12, 128, 43),
  ("press", "a4", "one", "portrait", 15, 109, 85),
  ("press", "a4", "one", "landscape", 20, 213, 72),
  ("press", "letter", "one", "landscape", 15, 150, 60),
  ("press", "tabloid", "one", "portrait", 20, 200, 160),
]

test "the text fills each kind of page to its edges, and no further" with scenarios {
  with_server(() => {
    for (printer, paper, sides, orientation, pitch, columns, rows) in page_sizes {
      options = "REQUIRE paper={paper}\nPREFER sides={sides}\n"
        + "PREFER orientation={orientation}\nREQUIRE pitch={pitch}\nPAGES 1\n"
      job = run_job(printer, options, "{xs(columns * rows + 1)}\n")
      expect job.quote.contains(" orientation={orientation} pitch={pitch}\n")
      expect job.quote.lines().has("PAGES 1 OF 2")
      expect job.sheets.lines().filter(line => line.starts_with("|")).map(row => row.size - 1)
        == List.filled(rows, columns)
    }
  })
}

test "a job with nothing to print is refused" with scenarios {
  with_server(() => {
    expect send_until_closed("PRINTER desk\nDATA\n.\n")
      == "OK\n{go_ahead}ERROR no_pages nothing is selected from 0 pages\n"
    expect send_until_closed("PRINTER desk\nPAGES 3-\nDATA\n{numbered_pages(2)}.\n")
      == "OK\nOK\n{go_ahead}ERROR no_pages nothing is selected from 2 pages\n"
    expect run_job("desk", "PAGES 2\n", "a\n").quote
      == "ERROR no_pages nothing is selected from 1 page\n"
  })
}

test "a document that isn't UTF-8 is refused before its closing dot" with scenarios {
  options = each("", "FIT\n")
  with_server(() => {
    expect send_until_closed(concat(["PRINTER desk\n{options}DATA\ncaf", [0xe9], "\n"]))
      == "OK\n".repeat(options.count("\n") + 1)
        + "{go_ahead}ERROR bad_text the document isn't UTF-8\n"
  })
}

test "padding takes no room on the page, but counts toward the 8 MiB" with scenarios {
  options = each("", "FIT\n")
  with_server(() => {
    body = "a{" ".repeat(65_534)}\n".repeat(128)
    expect run_job("desk", options, body).quote == """
      SETTINGS paper=a4 sides=one staple=no punch=no orientation=portrait pitch=12
      PAGES 2 OF 2
      OK quote sheets=2

      """
    expect run_job("desk", options, "{body}\n").quote
      == "ERROR too_large the document is over 8388608 bytes\n"
  })
}

test "the quote warns of lines that are wider than the page" with scenarios {
  with_server(() => {
    expect run_job("office", "", wide_table()).quote == wrapped_table_quote
    expect run_job("office", "REQUIRE pitch=20\n", wide_table()).quote == """
      SETTINGS paper=a4 sides=one staple=no punch=no orientation=portrait pitch=20
      PAGES 3 OF 3
      OK quote sheets=3

      """
  })
}

test "the warning covers pages that aren't selected, and follows the dropped preferences"
    with scenarios {
  with_server(() => {
    body = ".{".".repeat(87)}\u{c}\n{xs(88)}\n"
    expect run_job("desk", "PAGES 1\nPREFER pitch=20\n", body).quote == """
      SETTINGS paper=a4 sides=one staple=no punch=no orientation=portrait pitch=12
      DROPPED pitch=20 unsupported
      WRAPPED 1 WIDEST 88 COLUMNS 87
      PAGES 1 OF 2
      OK quote sheets=1

      """
  })
}

test "ideographic spaces at the end of a line take no width" with scenarios {
  with_server(() => {
    padded = run_job("office", "", "ab{wide_space.repeat(50)}\n".repeat(64))
    plain_quote = run_job("office", "", "ab\n").quote
    expect plain_quote.ends_with(
      " orientation=portrait pitch=12\nPAGES 1 OF 1\nOK quote sheets=1\n"
    )
    expect padded.quote == plain_quote
    expect run_job("office", "FIT\n", "ab{wide_space.repeat(110)}\n").quote == plain_quote
    expect padded.sheets
      == "SHEET 1 COPY 1\nFRONT PAGE 1\n{"|ab\n".repeat(64)}OK printed sheets=1\n"
  })
}

test "prints a booklet" with scenarios {
  with_server(() => {
    expect run_job("press", "REQUIRE sides=booklet\nPAGES 2-\n", numbered_pages(6)).sheets == """
      SHEET 1 COPY 1
      FRONT LEFT BLANK
      FRONT RIGHT PAGE 2
      |p2
      BACK LEFT PAGE 3
      |p3
      BACK RIGHT BLANK
      SHEET 2 COPY 1
      FRONT LEFT BLANK
      FRONT RIGHT PAGE 4
      |p4
      BACK LEFT PAGE 5
      |p5
      BACK RIGHT PAGE 6
      |p6
      OK printed sheets=2

      """
  })
}

test "each two-sided copy starts on a new sheet" with scenarios {
  with_server(() => {
    expect run_job("press", "PREFER sides=two\nCOPIES 2\n", "\u{c}\u{c}end\n").sheets == """
      SHEET 1 COPY 1
      FRONT PAGE 1
      BACK PAGE 2
      SHEET 2 COPY 1
      FRONT PAGE 3
      |end
      BACK BLANK
      SHEET 3 COPY 2
      FRONT PAGE 1
      BACK PAGE 2
      SHEET 4 COPY 2
      FRONT PAGE 3
      |end
      BACK BLANK
      OK printed sheets=4

      """
  })
}
