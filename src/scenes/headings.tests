// Jobs with HEADING.
import server/scenarios
import ../main {
  go_ahead, not_after_quote, not_between_jobs, run_job, send, send_until_closed, too_many_pages,
  wide_space, wide_table, with_server, xs,
}

const no_room = "ERROR too_large the heading leaves no room on the page\n"

fn heading_rows(text: Str, gap: Size, label: Str) -> Text { "|{text}{" ".repeat(gap)}{label}\n|\n" }

fn numbered_lines(prefix: Str, first: Size, last: Size) -> Text {
  List.filled_by(last - first + 1, at => "{prefix}line {first + at}\n").join("")
}

test "a heading takes two of each page's rows" with scenarios {
  with_server(() => {
    job = run_job("office", "HEADING Sales Q4\n", numbered_lines("", 1, 64))
    expect job.quote.ends_with("\nPAGES 2 OF 2\nOK quote sheets=2\n")
    expect job.sheets
      == "SHEET 1 COPY 1\nFRONT PAGE 1\n{heading_rows("Sales Q4", 68, "Page 1 of 2")}"
        + numbered_lines("|", 1, 62)
        + "SHEET 2 COPY 1\nFRONT PAGE 2\n{heading_rows("Sales Q4", 68, "Page 2 of 2")}"
        + numbered_lines("|", 63, 64)
        + "OK printed sheets=2\n"
    expect run_job("office", "HEADING Sales Q4\n", numbered_lines("", 1, 62) + "\u{c}\n").quote
      == """
        SETTINGS paper=a4 sides=one staple=no punch=no orientation=portrait pitch=12
        PAGES 1 OF 1
        OK quote sheets=1

        """
  })
}

test "a booklet's pages have headings, and its blanks don't" with scenarios {
  with_server(() => {
    options = "REQUIRE sides=booklet\nHEADING Budget\n"
    job = run_job("office", options, "Cover\u{c}Sales\u{c}Costs\n")
    expect job.quote.ends_with("\nPAGES 3 OF 3\nOK quote sheets=1\n")
    expect job.sheets
      == "SHEET 1 COPY 1\nFRONT LEFT BLANK\n"
        + "FRONT RIGHT PAGE 1\n{heading_rows("Budget", 41, "Page 1 of 3")}|Cover\n"
        + "BACK LEFT PAGE 2\n{heading_rows("Budget", 41, "Page 2 of 3")}|Sales\n"
        + "BACK RIGHT PAGE 3\n{heading_rows("Budget", 41, "Page 3 of 3")}|Costs\n"
        + "OK printed sheets=1\n"
  })
}

test "a heading's numbers go by the whole document, in every copy" with scenarios {
  with_server(() => {
    ninth = "FRONT PAGE 9\n{heading_rows("Stock", 70, "Page 9 of 12")}|x\n"
    tenth = "FRONT PAGE 10\n{heading_rows("Stock", 69, "Page 10 of 12")}|x\n"
    job = run_job("office", "HEADING Stock\nPAGES 9-10\nCOPIES 2\n", "x\u{c}\n".repeat(12))
    expect job.quote.ends_with("\nPAGES 2 OF 12\nOK quote sheets=4\n")
    expect job.sheets
      == "SHEET 1 COPY 1\n{ninth}SHEET 2 COPY 1\n{tenth}"
        + "SHEET 3 COPY 2\n{ninth}SHEET 4 COPY 2\n{tenth}OK printed sheets=4\n"
  })
}

test "a heading goes on the page that FIT chose" with scenarios {
  with_server(() => {
    job = run_job("office", "HEADING Ledger\nFIT\n", wide_table())
    expect job.quote.ends_with(" orientation=landscape pitch=15\nPAGES 6 OF 6\nOK quote sheets=6\n")
    var expected = ""
    for page in 1..=6 {
      expected.add("SHEET {page} COPY 1\nFRONT PAGE {page}\n")
      expected.add(heading_rows("Ledger", 143, "Page {page} of 6"))
      expected.add("|{xs(132)}\n".repeat(if page < 6 { 56 } else { 20 }))
    }

    expect job.sheets == expected + "OK printed sheets=6\n"
  })
}

test "the last heading is on every page, even an empty one, of that job alone" with scenarios {
  with_server(() => {
    body = "DATA\n\u{c}x\n.\n"
    _ = send("a", "PRINTER office\nHEADING Old\nheading   売上  May  \n{body}")
    expect send("a", "CONFIRM\n")
      == "SHEET 1 COPY 1\nFRONT PAGE 1\n{heading_rows("売上  May", 67, "Page 1 of 2")}"
        + "SHEET 2 COPY 1\nFRONT PAGE 2\n{heading_rows("売上  May", 67, "Page 2 of 2")}|x\n"
        + "OK printed sheets=2\n"
    _ = send("a", "PRINTER office\n{body}")
    expect send("a", "CONFIRM\n")
      == "SHEET 1 COPY 1\nFRONT PAGE 1\nSHEET 2 COPY 1\nFRONT PAGE 2\n|x\nOK printed sheets=2\n"
  })
}

test "a long heading keeps to one row for as long as the number fits beside it" with scenarios {
  options = each("", "FIT\n") + "HEADING {xs(75)}\nPAGES 1\n"
  with_server(() => {
    (start, end) = ("SHEET 1 COPY 1\nFRONT PAGE 1\n", "OK printed sheets=1\n")
    nine = run_job("office", options, "a\n".repeat(9 * 62))
    expect nine.quote.ends_with("\nPAGES 1 OF 9\nOK quote sheets=1\n")
    expect nine.sheets == start + heading_rows(xs(75), 1, "Page 1 of 9") + "|a\n".repeat(62) + end

    // These would be ten pages, but the row for the longer number makes them eleven.
    eleven = run_job("office", options, "a\n".repeat(10 * 62))
    expect eleven.quote.ends_with("\nPAGES 1 OF 11\nOK quote sheets=1\n")
    expect eleven.sheets
      == "{start}|{xs(75)}\n" + heading_rows("", 75, "Page 1 of 11") + "|a\n".repeat(61) + end
  })
}

test "a heading that's wider than the page is wrapped, and changes no setting" with scenarios {
  options = each("", "FIT\n") + "HEADING {xs(80)} {xs(20)}\n"
  with_server(() => {
    job = run_job("office", options, "a\n".repeat(62))
    expect job.quote == """
      SETTINGS paper=a4 sides=one staple=no punch=no orientation=portrait pitch=12
      PAGES 2 OF 2
      OK quote sheets=2

      """
    heading = "|{xs(80)}\n{heading_rows(xs(20), 56, "Page 2 of 2")}"
    expect job.sheets.ends_with("FRONT PAGE 2\n{heading}|a\nOK printed sheets=2\n")
  })
}

test "a heading may take all but one of a page's rows" with scenarios {
  options = each("", "FIT\n") + "HEADING {xs(61 * 87 + 75)}"
  with_server(() => {
    expect run_job("office", "{options}\n", "a\n".repeat(9)).quote.contains("PAGES 9 OF 9\n")
    expect run_job("office", "{options}\n", "a\n".repeat(10)).quote == no_room
    expect run_job("office", "{options}x\n", "a\n").quote == no_room
  })
}

test "a heading that leaves no row is refused after DATA, or with FIT at the closing dot"
    with scenarios {
  with_server(() => {
    start = "PRINTER desk\nHEADING {xs(6000)}\n"
    expect send("plain", start) == "OK\nOK\n"
    expect send_until_closed("DATA\n", "plain") == go_ahead + no_room

    expect send("fit", "{start}FIT\nDATA\n") == "OK\nOK\nOK\n{go_ahead}"
    expect send("fit", "a\n") == ""
    expect send_until_closed(".\n", "fit") == no_room
  })
}

test "too many pages end a job at once, unless the heading's height depends on them"
    with scenarios {
  with_server(() => {
    feeds = "\u{c}".repeat(10_001) + "\n"
    expect send_until_closed("PRINTER desk\nHEADING {xs(67)}\nDATA\n{feeds}")
      == "OK\nOK\n" + go_ahead + too_many_pages
    expect run_job("desk", "HEADING {xs(68)}\n", feeds).quote == too_many_pages
  })
}

test "a heading that's empty, isn't text or is out of place is refused at once" with scenarios {
  with_server(() => {
    for line in ["HEADING", "HEADING   "] {
      expect send_until_closed("PRINTER office\n{line}\n")
        == "OK\nERROR bad_command expected the heading's text\n"
    }

    expect send_until_closed("PRINTER office\nHEADING a\tb\n")
      == "OK\nERROR bad_text the heading has the control character 0x09\n"
    expect send_until_closed(concat(["PRINTER desk\nHEADING caf", [0xe9], "\n"]))
      == "OK\nERROR bad_text the heading isn't UTF-8\n"
    expect send_until_closed("HEADING Sales\n") == not_between_jobs
    expect send_until_closed("PRINTER office\nDATA\na\n.\nHEADING Sales\n")
      .ends_with("OK quote sheets=1\n{not_after_quote}")
  })
}

test "ideographic spaces are dropped after a heading and before a form feed, but not elsewhere"
    with scenarios {
  with_server(() => {
    body = "□a□b\nc□ \t□\u{c}□\n".replace("□", wide_space)
    job = run_job("office", "HEADING Sales{wide_space.repeat(50)}\n", body)
    expect job.quote.ends_with("\nPAGES 1 OF 1\nOK quote sheets=1\n")
    expect job.sheets
      == "SHEET 1 COPY 1\nFRONT PAGE 1\n"
        + heading_rows("Sales", 71, "Page 1 of 1")
        + "|{wide_space}a{wide_space}b\n|c\nOK printed sheets=1\n"
  })
}
