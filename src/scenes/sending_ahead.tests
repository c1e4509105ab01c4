// Callers that send their next job before they read the last one's replies.
import net
import server/scenarios { wait }
import ../main {
  connect, go_ahead, read_to_end, send, send_until_closed, start_long_print, with_server, write, xs,
}
import ../refusal { Code }

// Sends the rest of a document a line at a time.
fn trickle(caller: net.Conn, line_count: Size, gap: Duration) {
  for _ in 0..line_count {
    wait(gap)
    write(caller, "a\n")
  }
}

fn job_of(sheets: Size) -> Text {
  "PRINTER office\nDATA\n" + "{xs(63)}\n".repeat(64 * sheets) + ".\nCONFIRM\n"
}

// Checks that all of `job_of(sheets)` arrives, and returns the replies that follow it.
fn read_past_job(caller: net.Conn, sheets: Size) -> Text {
  replies = read_to_end(caller)
  (job, rest) = replies.cut_text("OK printed sheets={sheets}\n")
  expect job.count("\nSHEET ") == sheets and job.count("|{xs(63)}\n") == 64 * sheets
  rest else panic("the job has no OK printed")
}

// Whether the server has closed its socket, which only shows in a later write.
fn is_cut_off(caller: net.Conn) -> Bool {
  _ = Net.write(caller, "a\n")
  wait(100ms)
  Net.write(caller, "a\n") is :closed
}

test "a caller may send its next job before it reads the last one's sheets" with scenarios {
  with_server(() => {
    job = "PRINTER desk\nDATA\n" + "{xs(79)}\n".repeat(64 * 50) + ".\nCONFIRM\n"
    expect send_until_closed("{job}{job}QUIT\n").count("OK printed sheets=50\n") == 2
  })
}

test "a caller may send 12 MiB beyond a reply that it hasn't read" with scenarios {
  with_server(() => {
    start_long_print("a")
    ahead = "PRINTERS{" ".repeat(65_536 - 9)}\n".repeat(192)
    expect ahead.size == 12 << 20
    expect send("a", ahead).count("PRINTER desk ") == 192
  })
}

test "a refused job that's sent slowly leaves the one before it its sheets" with scenarios {
  (start, replies) = each(
    ("REQUIRE punch=yes\nDATA\n", "ERROR unsupported office lacks punch=yes\n"),
    ("DATA\n\u{1}\n", "{go_ahead}ERROR bad_text the document has the control character 0x01\n"),
    ("DATA\n{xs(70_000)}\n", "{go_ahead}ERROR too_large a line is over 65536 bytes\n"),
  )

  // The simulated network holds 10 sheets, so the server goes on while they're unread.
  sheets = each(10, 50, 100)
  (line_count, gap) = each((15, 1s), (1, 45s), (6, 45s))
  with_server(() => {
    caller = connect()
    write(caller, "{job_of(sheets)}PRINTER office\n{start}")
    trickle(caller, line_count, gap)
    write(caller, ".\nCONFIRM\nQUIT\n")
    expect read_past_job(caller, sheets) == "OK\n{replies}"
  })
}

test "a good job that's sent slowly is printed, and so is the one before it" with scenarios {
  (line_count, sheets) = each((90, 2), (280, 5))
  with_server(() => {
    caller = connect()
    write(caller, job_of(1563) + "PRINTER office\nDATA\n")
    trickle(caller, line_count, 1s)
    write(caller, ".\nCONFIRM\nQUIT\n")
    replies = read_past_job(caller, 1563)
    expect replies.count("|a\n") == line_count
    expect replies.ends_with("OK printed sheets={sheets}\nOK bye\n")
  })
}

// What earns each error after `PRINTER office`, if what's sent can earn it at all.
fn mistakes(code: Code) -> List<Text> {
  match code {
    :bad_command => ["HELLO\n"]
    :bad_value => ["COPIES 0\n"]
    :out_of_order => ["CONFIRM\n", "DATA\na\n.\nDATA\n", "CANCEL\nDATA\n"]
    :unsupported => ["REQUIRE punch=yes\n"]
    :conflict => ["REQUIRE sides=booklet\nREQUIRE staple=yes\n"]
    :bad_text => ["DATA\n\u{1}\n", "HEADING \u{1}\n"]
    :no_pages => ["DATA\n.\n"]
    :too_large => [xs(70_000), "DATA\n{xs(70_000)}\n", "DATA\n{"\u{c}".repeat(10_001)}\n"]
    :too_wide => ["FIT\nDATA\n{xs(214)}\n.\n"]
    :timeout | :busy | :shutting_down => []
  }
}

type SheetCount = Int where 1 <= it <= 40
type SilentSeconds = Int where 1 <= it <= 59
type SendingSeconds = Int where 0 <= it <= 299

test "a caller that sends a job ahead, at any pace, gets the replies of one that waits its turn" (
  sheets: SheetCount,
  gap: SilentSeconds,
  sending: SendingSeconds,
  before_reading: SilentSeconds,
) with scenarios {
  good: List<Text> = ["DATA\na\n", "FIT\nHEADING Log\nDATA\na\n"]
  start = "PRINTER office\n" + each(good + Code.all.flat_map(code => mistakes(code)))
  (line_count, end) = (sending / gap, ".\nCONFIRM\nQUIT\n")
  with_server(() => {
    caller = connect()
    write(caller, job_of(sheets) + start)
    trickle(caller, line_count, Duration.from_seconds(gap))
    write(caller, end)
    wait(Duration.from_seconds(before_reading))
    expect read_past_job(caller, sheets)
      == send_until_closed(start + "a\n".repeat(line_count) + end)
  })
}

test "a caller that's reading gets an error and the end of the replies at once" with scenarios {
  with_server(() => {
    caller = connect()
    write(caller, "PRINTER office\nREQUIRE punch=yes\n")
    expect read_to_end(caller) == "OK\nERROR unsupported office lacks punch=yes\n"
  })
}

test "a refused caller is cut off if it's silent, sends for too long or sends too much"
    with scenarios {
  (ahead, line_count, silence) = each((0, 0, 63s), (0, 6, 10s), (13 << 20, 0, 3s))
  with_server(() => {
    caller = connect()
    write(caller, "HELLO\n" + xs(ahead))
    expect read_to_end(caller).starts_with("ERROR bad_command")
    trickle(caller, line_count, 49s)
    wait(silence)
    expect is_cut_off(caller)
  })
}

test "replies may wait unread for six minutes, and no longer" with scenarios {
  with_server(() => {
    (late, too_late) = (connect(), connect())
    write(late, job_of(50) + "QUIT\n")
    write(too_late, job_of(50) + "QUIT\n")
    wait(359s)
    expect read_past_job(late, 50) == "OK bye\n"
    wait(3s)
    expect is_cut_off(too_late)
  })
}
