// Callers that share the server, and callers that fall silent.
import tasks
import server/scenarios { wait, write_bytes }
import ../main {
  not_between_jobs, numbered_pages, run_job, send, send_until_closed, timed_out, with_server,
}

test "a job that's waiting to be confirmed belongs to its own connection" with scenarios {
  with_server(() => {
    expect send("a", "PRINTER desk\nDATA\na\n.\n").ends_with("OK quote sheets=1\n")
    expect send_until_closed("CONFIRM\n") == not_between_jobs
    expect send("a", "") == ""
    scenarios.close("a")
    expect send("a", "CONFIRM\n") == not_between_jobs
  })
}

test "callers at the same time each get their own job" with scenarios {
  with_server(() => {
    replies = simulate(
      only: [],
      () => tasks.map_index(3, at => run_job("press", "", "{at}\n", "caller-{at}").sheets),
    )
    for at, text in replies {
      expect text == "SHEET 1 COPY 1\nFRONT PAGE 1\n|{at}\nOK printed sheets=1\n"
    }
  })
}

test "a caller that stops reading or hangs up leaves the others alone" with scenarios {
  with_server(() => {
    _ = send("gone", "PRINTER desk\nCOPIES 5\nDATA\nunfinished\n")
    scenarios.close("gone")
    _ = send("stalled", "PRINTER desk\nCOPIES 999\nDATA\n{numbered_pages(100)}.\n")
    expect not write_bytes("stalled", "CONFIRM\n", 0s).bytes().contains("OK printed")
    expect run_job("press", "", "a\n").sheets
      == "SHEET 1 COPY 1\nFRONT PAGE 1\n|a\nOK printed sheets=1\n"
  })
}

test "a silent caller is told why it's cut off" with scenarios {
  with_server(() => {
    _ = send("a", "PRINTERS\n")
    wait(61s)
    expect send("a", "") == timed_out
  })
}

test "a document that trickles in gets five minutes" with scenarios {
  with_server(() => {
    _ = send("a", "PRINTER desk\nDATA\n")
    for _ in 0..6 {
      expect send("a", "line\n") == ""
      wait(50s)
    }

    expect send("a", "") == timed_out
  })
}
