// These tests run the real main on a simulated network and clock.
import server/scenarios { checkpoint, send_sigterm, wait, write_bytes }

fn with_server(scenario: fn()) {
  scenarios.run(main, settings: ["--listen", "127.0.0.1:8090"], scenario)
}

// Sends text on the named connection, which stays open, and returns what arrives within a second.
fn send(connection: Str, text: Str) -> Text {
  write_bytes(connection, text, 1s).bytes().utf8_lossy()
}

// Sends text on a new connection, which the server has to close, and returns all of its replies.
fn send_until_closed(text: Str) -> Text {
  reply = write_bytes("last", text, 1s)
  expect reply.is_closed()
  scenarios.close("last")
  reply.bytes().utf8_lossy()
}

test "lists the printers" with scenarios {
  with_server(() => {
    expect send_until_closed("PRINTERS\r\nQUIT\r\n") == """
      PRINTER desk paper=a4,letter sides=one staple=no punch=no
      PRINTER office paper=a4,a5,letter,legal sides=one,two,booklet staple=no,yes punch=no
      PRINTER press paper=a4,a3,letter,tabloid sides=one,two,booklet staple=no,yes punch=no,yes
      OK
      OK bye

      """
  })
}

test "nothing runs after a bad line" with scenarios {
  with_server(() => {
    expect send_until_closed("HELLO\nPRINTERS\n")
      == "ERROR bad_command unknown command, or wrong number of arguments\n"
    expect send_until_closed("x".repeat(65_537) + "\nPRINTERS\n")
      == "ERROR too_large a line is over 65536 bytes\n"
  })
}

test "a requirement that can't be met ends the job at once" with scenarios {
  with_server(() => {
    expect send_until_closed("PRINTER desk\nPREFER punch=yes\nREQUIRE sides=two\nCANCEL\n")
      == "OK\nOK\nERROR unsupported desk lacks sides=two\n"
    expect send_until_closed("PRINTER office\nREQUIRE sides=booklet\nREQUIRE staple=yes\n")
      == "OK\nOK\nERROR conflict office can't combine staple=yes with sides=booklet\n"
  })
}

test "options belong to one job" with scenarios {
  with_server(() => {
    expect send("a", "PRINTER desk\nREQUIRE paper=a4\nCANCEL\n") == "OK\nOK\nOK canceled\n"
    expect send("a", "PRINTER desk\nREQUIRE paper=letter\n") == "OK\nOK\n"
    expect send_until_closed("REQUIRE paper=a4\n")
      == "ERROR out_of_order expected PRINTERS, PRINTER or QUIT\n"
  })
}

test "a silent caller is told why it's cut off" with scenarios {
  with_server(() => {
    _ = send("a", "PRINTERS\n")
    wait(61s)
    expect send("a", "") == "ERROR timeout waited too long for input\n"
  })
}

test "a shutdown doesn't wait for an idle caller" with scenarios {
  with_server(() => {
    _ = send("a", "PRINTERS\n")
    since = checkpoint()
    send_sigterm()
    expect since.exit_codes() == [0]
    expect checkpoint().at - since.at < 1000
    expect send("a", "") == "ERROR shutting_down try again later\n"
  })
}
