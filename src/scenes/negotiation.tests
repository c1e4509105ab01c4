// The printers, and what a job may require and prefer of them.
import server/scenarios
import ../main { go_ahead, numbered_pages, send, send_until_closed, with_server }

test "lists the printers" with scenarios {
  with_server(() => {
    expect send_until_closed("PRINTERS\r\nQUIT\r\n") == """
      PRINTER desk paper=a4,letter sides=one staple=no punch=no orientation=portrait,landscape pitch=12,15
      PRINTER office paper=a4,a5,letter,legal sides=one,two,booklet staple=no,yes punch=no orientation=portrait,landscape pitch=12,15,20
      PRINTER press paper=a4,a3,letter,tabloid sides=one,two,booklet staple=no,yes punch=no,yes orientation=portrait,landscape pitch=12,15,20
      OK
      OK bye

      """
  })
}

test "a requirement that can't be met ends the job at once" with scenarios {
  with_server(() => {
    expect send_until_closed("PRINTER desk\nPREFER punch=yes\nREQUIRE sides=two\nDATA\na\n.\n")
      == "OK\nOK\nERROR unsupported desk lacks sides=two\n"
    expect send_until_closed("PRINTER office\nREQUIRE sides=booklet\nREQUIRE staple=yes\n")
      == "OK\nOK\nERROR conflict office can't combine staple=yes with sides=booklet\n"
    expect send_until_closed("PRINTER desk\nREQUIRE pitch=20\n")
      == "OK\nERROR unsupported desk lacks pitch=20\n"
    expect send_until_closed(
      "PRINTER press\nREQUIRE sides=booklet\nREQUIRE orientation=landscape\n"
    ) == "OK\nOK\nERROR conflict press can't combine orientation=landscape with sides=booklet\n"
  })
}

test "a conflict names each earlier requirement once" with scenarios {
  with_server(() => {
    earlier = "REQUIRE sides=booklet\nREQUIRE pitch=15\nREQUIRE sides=booklet\n"
    expect send_until_closed("PRINTER office\n{earlier}REQUIRE paper=a5\n")
      == "OK\n".repeat(4)
        + "ERROR conflict office can't combine paper=a5 with sides=booklet pitch=15\n"
  })
}

test "a requirement that isn't understood ends the job too" with scenarios {
  choice = each("color=yes", "punch", "punch=", "punch=maybe", "punch=yes=no")
  with_server(() => {
    expect send_until_closed("PRINTER press\nREQUIRE {choice}\nDATA\na\n.\nCONFIRM\n")
      == "OK\nERROR bad_value no such option or value\n"
  })
}

test "quotes the settings, the dropped preferences and the sheets" with scenarios {
  with_server(() => {
    expect send("a", "PRINTER office\nPREFER paper=a3\nPREFER staple=yes\n") == "OK\nOK\nOK\n"
    expect send("a", "PREFER paper=letter\nREQUIRE sides=booklet\n") == "OK\nOK\n"
    expect send("a", "PAGES 2-3,5-\nCOPIES 3\nDATA\n") == "OK\nOK\n" + go_ahead
    expect send("a", "{numbered_pages(7)}.\n") == """
      SETTINGS paper=letter sides=booklet staple=no punch=no orientation=portrait pitch=12
      DROPPED paper=a3 unsupported
      DROPPED staple=yes conflict
      PAGES 5 OF 7
      OK quote sheets=6

      """
    expect send("a", "CANCEL\n") == "OK canceled\n"
  })
}

test "a requirement holds against any preference, and against a later requirement" with scenarios {
  with_server(() => {
    for (required, other) in [
      ("paper=a4", "paper=a3"),
      ("paper=a3", "paper=a4"),
      ("sides=one", "sides=two"),
      ("sides=two", "sides=one"),
      ("staple=no", "staple=yes"),
      ("staple=yes", "staple=no"),
      ("punch=no", "punch=yes"),
      ("punch=yes", "punch=no"),
      ("orientation=portrait", "orientation=landscape"),
      ("orientation=landscape", "orientation=portrait"),
      ("pitch=12", "pitch=20"),
      ("pitch=15", "pitch=12"),
    ] {
      job = "PRINTER press\nPREFER {other}\nREQUIRE {required}\nDATA\na\n.\nCANCEL\nQUIT\n"
      replies = send_until_closed(job).lines()
      expect replies[4].words().has(required)
      expect replies[5] == "DROPPED {other} conflict"
      expect send_until_closed("PRINTER press\nREQUIRE {required}\nREQUIRE {other}\n")
        == "OK\nOK\nERROR conflict press can't combine {other} with {required}\n"
    }
  })
}
