// What SIGTERM does to each kind of caller.
import tasks
import server/scenarios { checkpoint, send_sigterm, wait, write_bytes }
import ../main { connect, read_to_end, send, start_long_print, with_server, write }

test "a shutdown doesn't wait for an idle caller" with scenarios {
  with_server(() => {
    _ = send("a", "PRINTERS\n")
    since = checkpoint()
    send_sigterm()
    expect since.exit_codes() == [0]
    expect checkpoint().at - since.at < 1000
    expect send("a", "") == "ERROR shutting_down try again later\n"
  })
}

test "a shutdown refuses a document that's still arriving" with scenarios {
  with_server(() => {
    _ = send("a", "PRINTER desk\nDATA\nunfinished\n")
    send_sigterm()
    expect send("a", "") == "ERROR shutting_down try again later\n"
  })
}

test "a shutdown lets a job finish printing" with scenarios {
  with_server(() => {
    start_long_print("a")
    tasks.all(
      () => send_sigterm(),
      () => {
        wait(2s)
        expect send("a", "")
          .contains("SHEET 5000 COPY 50\nFRONT PAGE 100\n|p100\nOK printed sheets=5000\n")
      },
    )
  })
}

test "a shutdown resets a job that doesn't finish in time" with scenarios {
  with_server(() => {
    start_long_print("a")
    since = checkpoint()
    send_sigterm()
    expect since.exit_codes() == [0]
    expect checkpoint().at - since.at <= 4000
    reply = write_bytes("a", "", 1s)
    expect reply.end is :truncated and not reply.bytes().contains("OK printed")
  })
}

test "a shutdown doesn't wait for a refused caller" with scenarios {
  with_server(() => {
    caller = connect()
    write(caller, "HELLO\n")
    expect read_to_end(caller).starts_with("ERROR bad_command")
    write(caller, "half a line")
    since = checkpoint()
    send_sigterm()
    expect since.exit_codes() == [0]
    expect checkpoint().at - since.at < 1000
  })
}
