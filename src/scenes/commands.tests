// Which commands are taken when, and what a refused one ends.
import server/scenarios { wait }
import ../command { Command }
import ../main {
  go_ahead, not_after_quote, not_between_jobs, numbered_pages, run_job, send, send_until_closed,
  timed_out, with_server, xs,
}

test "nothing runs after a bad line" with scenarios {
  with_server(() => {
    expect send_until_closed("HELLO\nPRINTERS\n")
      == "ERROR bad_command unknown command, or wrong number of arguments\n"
    expect send_until_closed(xs(65_537) + "\nPRINTERS\n")
      == "ERROR too_large a line is over 65536 bytes\n"
  })
}

test "a command may have any case, a tab between its words, and leading zeros" with scenarios {
  with_server(() => {
    expect send("a", "printer\tDESK\nPAGES 02\nCOPIES 002\nDATA\na\u{c}b\n.\n")
      .ends_with("\nPAGES 1 OF 2\nOK quote sheets=2\n")
    expect send("a", "CONFIRM\n")
      == "SHEET 1 COPY 1\nFRONT PAGE 2\n|b\nSHEET 2 COPY 2\nFRONT PAGE 2\n|b\nOK printed sheets=2\n"
  })
}

test "options belong to one job" with scenarios {
  with_server(() => {
    expect send("a", "PRINTER desk\nREQUIRE paper=a4\nCANCEL\n") == "OK\nOK\nOK canceled\n"
    expect send("a", "PRINTER desk\nREQUIRE paper=letter\n") == "OK\nOK\n"
    expect send_until_closed("REQUIRE paper=a4\n") == not_between_jobs
  })
}

test "a later PAGES or COPIES replaces an earlier one" with scenarios {
  with_server(() => {
    expect run_job("press", "PAGES 1-2\nCOPIES 3\nPAGES 3\nCOPIES 1\n", numbered_pages(4)).sheets
      == "SHEET 1 COPY 1\nFRONT PAGE 3\n|p3\nOK printed sheets=1\n"
  })
}

test "the rest of a refused document isn't run as commands" with scenarios {
  with_server(() => {
    expect send_until_closed("PRINTER desk\nDATA\n\u{1b}\nPRINTERS\n.\n")
      == "OK\n{go_ahead}ERROR bad_text the document has the control character 0x1b\n"
  })
}

test "a line that's too long refuses the whole document" with scenarios {
  with_server(() => {
    expect send_until_closed("PRINTER desk\nDATA\na\n{xs(65_537)}\n.\nCONFIRM\n")
      == "OK\n{go_ahead}ERROR too_large a line is over 65536 bytes\n"
  })
}

test "a document's lines are never taken for the protocol's" with scenarios {
  with_server(() => {
    job = "PRINTER press\nDATA\n..\r\n...a\n.5\n\nCONFIRM\nOK\nGET / HTTP/1.1\n.\r\n"
    expect send("a", job).contains("\nOK quote ")
    expect send("a", "CONFIRM\n")
      == "SHEET 1 COPY 1\nFRONT PAGE 1\n|.\n|..a\n|.5\n|\n|CONFIRM\n|OK\n|GET / HTTP/1.1\nOK printed sheets=1\n"
  })
}

test "a dot with padding or a form feed after it doesn't end the document" with scenarios {
  with_server(() => {
    job = run_job("desk", "", ". \n.\t\n.\u{c}\n")
    expect job.quote.ends_with("\nPAGES 1 OF 1\nOK quote sheets=1\n")
    expect job.sheets == "SHEET 1 COPY 1\nFRONT PAGE 1\n|.\n|.\n|.\nOK printed sheets=1\n"
  })
}

test "one confirmation prints the quoted job once" with scenarios {
  with_server(() => {
    job = "PRINTER desk\nDATA\na\n.\n"
    expect send_until_closed(job + "CANCEL\nCONFIRM\n")
      .ends_with("sheets=1\nOK canceled\n{not_between_jobs}")
    expect send_until_closed(job + "CONFIRM\nCONFIRM\n")
      .ends_with("OK printed sheets=1\n{not_between_jobs}")
    expect send_until_closed(job + "COPIES 2\nCONFIRM\n")
      .ends_with("OK quote sheets=1\n{not_after_quote}")
  })
}

const not_an_option =
  "ERROR out_of_order expected REQUIRE, PREFER, PAGES, COPIES, FIT, HEADING, DATA or CANCEL\n"

test "an error among a job's options lists HEADING with the others" with scenarios {
  with_server(() => {
    expect send_until_closed("PRINTER desk\nQUIT\n") == "OK\n{not_an_option}"
  })
}

// A line with the same kind of command. A new kind doesn't compile until it's listed here.
table line_like(given: Command) -> Str {
  :list_printers => "PRINTERS"
  :printer(_)    => "PRINTER desk"
  :required(_)   => "REQUIRE paper=a4"
  :preferred(_)  => "PREFER paper=a4"
  :pages(_)      => "PAGES 1"
  :copies(_)     => "COPIES 2"
  :fit           => "FIT"
  :heading(_)    => "HEADING Sales"
  :document      => "DATA"
  :confirm       => "CONFIRM"
  :cancel        => "CANCEL"
  :quit          => "QUIT"
}

test "an error names a command as expected exactly when it would have been taken" (given: Command)
    with scenarios {
  (start, mistake) =
    each(("", "CANCEL"), ("PRINTER desk\n", "QUIT"), ("PRINTER desk\nDATA\na\n.\n", "QUIT"))
  line = line_like(given)
  with_server(() => {
    (_, list) = send_until_closed("{start}{mistake}\n").cut_text("ERROR out_of_order expected ")
    names = (list else panic("the mistake was taken")).replace(",", "")
    is_taken = not send("a", "{start}{line}\n").contains("ERROR")
    expect names.words().has(line.cut(' ').0) == is_taken
  })
}

test "nothing is printed for a CONFIRM that's early, misspelled or cut off" with scenarios {
  with_server(() => {
    expect send_until_closed("PRINTER desk\nCONFIRM\nDATA\na\n.\n") == "OK\n{not_an_option}"
    job = "PRINTER desk\nDATA\na\n.\n"
    for line in ["", "YES", "CONFIRMED", "CONFIRM no"] {
      expect send_until_closed("{job}{line}\n").ends_with(
        "OK quote sheets=1\nERROR bad_command unknown command, or wrong number of arguments\n"
      )
    }

    expect send("a", job + "CONFIRM").ends_with("OK quote sheets=1\n")
    wait(61s)
    expect send("a", "") == timed_out
  })
}
