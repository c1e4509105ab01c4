// Returns the settings that are agreed, and after them the preferences that are dropped.
fn outcome(printer: Printer, required: [Choice], preferred: [Choice]) -> Text {
  var ticket = Ticket(printer)
  for choice in preferred { ticket.add_preference(choice) }
  for choice in required { ticket.add_requirement(choice) }
  Agreement { settings, dropped } = ticket.negotiate()
  "{settings.paper.name} {settings.sides.name} {settings.staple.name} {settings.punch.name}"
    + dropped.map(choice => ", {choice}").join("")
}

test "what isn't asked for is left plain" {
  expect outcome(each(Printer.all), [], []) == "a4 one no no"
  expect outcome(:press, [:staple(:yes)], [:paper(:a3)]) == "a3 one yes no"
}

test "a preference that the printer lacks is dropped" {
  expect outcome(:desk, [], [:sides(:two), :paper(:letter)]) == "letter one no no, sides=two"
}

test "a requirement wins over a preference that came before it" {
  expect outcome(:office, [:staple(:yes)], [:sides(:booklet)]) == "a4 one yes no, sides=booklet"
  expect outcome(:office, [:sides(:booklet)], [:paper(:a5)]) == "a4 booklet no no, paper=a5"
}

test "the earlier of two preferences wins" {
  expect outcome(:press, [], [:punch(:yes), :sides(:booklet)]) == "a4 one no yes, sides=booklet"
  expect outcome(:press, [], [:sides(:booklet), :punch(:yes)]) == "a4 booklet no no, punch=yes"
}

test "a later preference is a fallback for the same option" {
  expect outcome(:office, [], [:paper(:a3), :paper(:legal), :paper(:a3)])
    == "legal one no no, paper=a3"
}

test "requirements can be repeated, but not contradicted" {
  expect outcome(:desk, [:paper(:letter), :paper(:letter)], []) == "letter one no no"
  expect outcome(:desk, [:paper(:letter), :paper(:a4)], []) fails Refusal { code: :conflict, .. }
  expect outcome(:desk, [:paper(:a3)], []) fails Refusal { code: :unsupported, .. }
}
