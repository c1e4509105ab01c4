fn ticket_for(printer: Printer, required: [Choice], preferred: [Choice]) -> Ticket {
  var ticket = Ticket(printer)
  for choice in preferred { ticket.add_preference(choice) }
  for choice in required { ticket.add_requirement(choice) }
  ticket
}

// Returns the settings that are agreed, and after them the preferences that are dropped.
fn outcome(printer: Printer, required: [Choice], preferred: [Choice]) -> Text {
  Agreement { settings, dropped } = ticket_for(printer, required, preferred).negotiate()
  "{settings.paper.name} {settings.sides.name} {settings.staple.name} {settings.punch.name}"
    + dropped.map(lost => ", {lost.choice}").join("")
}

test "what isn't asked for is left plain" {
  expect outcome(each(Printer.all), [], []) == "a4 one no no"
  expect outcome(:press, [:staple(:yes)], [:paper(:a3)]) == "a3 one yes no"
}

test "a preference that the printer lacks is dropped" {
  expect outcome(:desk, [], [:sides(:two), :paper(:letter)]) == "letter one no no, sides=two"
}

test "a requirement wins over a preference that came before it" {
  expect outcome(:office, [:staple(:yes)], [:sides(:booklet)]) == "a4 one yes no, sides=booklet"
  expect outcome(:office, [:sides(:booklet)], [:paper(:a5)]) == "a4 booklet no no, paper=a5"
}

test "the earlier of two preferences wins" {
  expect outcome(:press, [], [:punch(:yes), :sides(:booklet)]) == "a4 one no yes, sides=booklet"
  expect outcome(:press, [], [:sides(:booklet), :punch(:yes)]) == "a4 booklet no no, punch=yes"
}

test "a later preference is a fallback for the same option" {
  expect outcome(:office, [], [:paper(:a3), :paper(:legal), :paper(:a3)])
    == "legal one no no, paper=a3"
}

test "requirements can be repeated, but not contradicted" {
  expect outcome(:desk, [:paper(:letter), :paper(:letter)], []) == "letter one no no"
  expect outcome(:desk, [:paper(:letter), :paper(:a4)], []) fails Refusal { code: :conflict, .. }
  expect outcome(:desk, [:paper(:a3)], []) fails Refusal { code: :unsupported, .. }
}

// Like `outcome`, for a document whose widest line has this many columns.
fn fitted(printer: Printer, required: [Choice], preferred: [Choice], columns: Size) -> Text {
  Agreement { settings, dropped } =
    ticket_for(printer, required, preferred).fit(WidestLine { number: 7, columns })
  Settings { paper, sides, orientation, pitch, .. } = settings
  "{paper.name} {sides.name} {orientation.name} {pitch.columns_per_inch}"
    + dropped.map(lost => ", {lost.choice} {lost.reason.name}").join("")
}

test "fitting turns the page before it makes the type smaller" {
  expect fitted(:press, [], [], each(0, 87)) == "a4 one portrait 12"
  expect fitted(:press, [], [], each(88, 128)) == "a4 one landscape 12"
  expect fitted(:press, [], [], each(129, 160)) == "a4 one landscape 15"
  expect fitted(:press, [], [], each(161, 213)) == "a4 one landscape 20"
  expect fitted(:press, [:pitch(:fifteen)], [], 109) == "a4 one portrait 15"
}

test "fitting outranks a preference, and never a requirement" {
  expect fitted(:office, [], [:sides(:booklet)], 96) == "a4 booklet portrait 20"
  expect fitted(:office, [], [:sides(:booklet)], 97)
    == "a4 one landscape 12, sides=booklet too_narrow"
  expect fitted(:office, [:sides(:booklet)], [], 97) fails Refusal {
    code: :too_wide,
    message: "line 7 needs 97 columns, and at most 96 fit",
  }
}

test "fitting uses no paper but a4 unless it's asked for" {
  expect fitted(:press, [], [], 214) fails Refusal { code: :too_wide, .. }
  expect fitted(:press, [:paper(:a3)], [], 214) == "a3 one landscape 15"
  expect fitted(:press, [], [:paper(:tabloid)], 214) == "tabloid one landscape 15"
  expect fitted(:office, [], [:paper(:a5)], 146) == "a4 one landscape 15, paper=a5 too_narrow"
}

test "a preference is only too narrow if it could be had for a narrower document" {
  expect fitted(:desk, [], [:pitch(:twenty), :pitch(:twelve)], 132)
    == "a4 one landscape 15, pitch=20 unsupported, pitch=12 too_narrow"
  expect fitted(:office, [:staple(:yes)], [:sides(:booklet)], 132)
    == "a4 one landscape 15, sides=booklet conflict"
}

test "fitting changes nothing if the usual page is wide enough" (
  printer: Printer,
  required: Choice,
  preferred: List<Choice>,
) {
  ticket = ticket_for(printer, if printer.offers(required) { [required] } else { [] }, preferred)
  usual = ticket.negotiate()
  columns = document.page_size(usual.settings).columns
  expect ticket.fit(WidestLine { number: 1, columns }).settings == usual.settings
}
