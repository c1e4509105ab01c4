// Jobs with FIT, whose settings are chosen once the document has arrived.
import server/scenarios
import ../main {
  go_ahead, not_between_jobs, run_job, send, send_until_closed, too_many_pages, wide_table,
  with_server, wrapped_table_quote, xs,
}

test "FIT keeps a table's lines whole, for that job alone" with scenarios {
  with_server(() => {
    options = "FIT\nREQUIRE sides=two\nPAGES 2-\nfit\nCOPIES 2\n"
    expect send("a", "PRINTER office\n{options}DATA\n") == "OK\n".repeat(6) + go_ahead
    expect send("a", "{wide_table()}.\n") == """
      SETTINGS paper=a4 sides=two staple=no punch=no orientation=landscape pitch=15
      PAGES 5 OF 6
      OK quote sheets=6

      """
    row = "|{xs(132)}\n"
    var sheets = ""
    for at in 0..2 {
      for sheet in 1..=2 {
        sheets.add("SHEET {3 * at + sheet} COPY {at + 1}\n")
        sheets.add(
          "FRONT PAGE {2 * sheet}\n{row.repeat(58)}BACK PAGE {2 * sheet + 1}\n{row.repeat(58)}"
        )
      }

      sheets.add("SHEET {3 * at + 3} COPY {at + 1}\nFRONT PAGE 6\n{row.repeat(10)}BACK BLANK\n")
    }

    expect send("a", "CONFIRM\n") == sheets + "OK printed sheets=6\n"
    expect send("a", "PRINTER office\nDATA\n{wide_table()}.\n")
      == "OK\n" + go_ahead + wrapped_table_quote
  })
}

test "FIT grants the preferences that leave the page wide enough" with scenarios {
  with_server(() => {
    options = "PREFER sides=booklet\nPREFER orientation=portrait\nPREFER pitch=15\nFIT\n"
    expect run_job("office", options, wide_table()).quote == """
      SETTINGS paper=a4 sides=one staple=no punch=no orientation=portrait pitch=20
      DROPPED sides=booklet too_narrow
      DROPPED pitch=15 conflict
      PAGES 3 OF 3
      OK quote sheets=3

      """
    papers = "PREFER paper=a4\nPREFER paper=a3\nFIT\n"
    expect run_job("press", papers, "{xs(213)}\n").quote.lines()[..2] == [
      "SETTINGS paper=a4 sides=one staple=no punch=no orientation=landscape pitch=20",
      "DROPPED paper=a3 conflict",
    ]
    expect run_job("press", papers, "{xs(214)}\n").quote.lines()[..2] == [
      "SETTINGS paper=a3 sides=one staple=no punch=no orientation=landscape pitch=15",
      "DROPPED paper=a4 too_narrow",
    ]
  })
}

test "FIT refuses a document that's too wide, even on a page that isn't selected" with scenarios {
  with_server(() => {
    expect run_job("office", "FIT\nREQUIRE sides=booklet\n", wide_table()).quote
      == "ERROR too_wide line 1 needs 132 columns, and at most 96 fit\n"
    expect run_job("press", "FIT\nPAGES 1\n", "Title\u{c}\n{xs(214)}\n{xs(214)}\n").quote
      == "ERROR too_wide line 2 needs 214 columns, and at most 213 fit\n"
  })
}

test "FIT measures a line as it's printed" with scenarios {
  with_server(() => {
    expect run_job("desk", "FIT\n", "{xs(87)}{" ".repeat(50)}\n{xs(80)}\u{c}{xs(80)}\n").quote
      .ends_with("orientation=portrait pitch=12\nPAGES 2 OF 2\nOK quote sheets=2\n")
    expect run_job("desk", "FIT\n", "..{xs(86)}\r\n").quote.contains("portrait pitch=12\nPAGES")
    for line in ["\t".repeat(11) + "x", "漢".repeat(44)] {
      expect run_job("desk", "FIT\n", "{line}\n").quote.contains("landscape pitch=12\nPAGES")
    }
  })
}

test "FIT puts off no refusal that doesn't depend on the settings" with scenarios {
  with_server(() => {
    expect send_until_closed("FIT\n") == not_between_jobs
    expect send_until_closed(
      "PRINTER press\nFIT\nREQUIRE sides=booklet\nREQUIRE orientation=landscape\n"
    ) == "OK\nOK\nOK\nERROR conflict press can't combine orientation=landscape with sides=booklet\n"
    expect send_until_closed("PRINTER desk\nFIT\nDATA\n\u{1b}\n")
      == "OK\nOK\n{go_ahead}ERROR bad_text the document has the control character 0x1b\n"
  })
}

test "too many pages end a job at once, or with FIT at the closing dot" with scenarios {
  with_server(() => {
    feeds = "\u{c}".repeat(10_001) + "\n"
    expect send_until_closed("PRINTER desk\nDATA\n{feeds}") == "OK\n" + go_ahead + too_many_pages
    expect run_job("desk", "FIT\n", feeds).quote == too_many_pages
    expect run_job("desk", "FIT\n", "{feeds}{xs(161)}\n").quote
      == "ERROR too_wide line 2 needs 161 columns, and at most 160 fit\n"
    expect run_job("desk", "FIT\n", "").quote == "ERROR no_pages nothing is selected from 0 pages\n"
  })
}
