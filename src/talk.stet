// Handles one connection.
import tasks
import server/listener
import ./command { Command }
import ./document { Document, PageSize, Paginator }
import ./draft { Draft }
import ./heading { Heading }
import ./job { Copies, Job }
import ./line { unwrapped }
import ./printer { Choice, Printer, Settings }
import ./ranges { Range }
import ./refusal { Refusal }
import ./reply
import ./room { fits_under }
import ./sheets { Sheet }
import ./talk/closing { discard_input, end_replies }
import ./talk/limits { max_line_bytes, max_sending_time }
import ./talk/wire { has_whole_document, lines_received, read_command, read_document_line, send }
import ./ticket { Agreement, Ticket }

// Any refusal ends the connection. A script may send its whole job without waiting for replies, and
// the rest mustn't run without the line that was refused.
pub fn handle_connection(edit connection: listener.Connection) {
  claim before read_command(_) {
    read_command never failed
      and Ticket.add_requirement never failed
      and read_document never failed
      and take_job never failed
  }

  // The claims below are about the first two calls, so nothing else may read or write until the
  // last command has run.
  claim never uses network except [
    listener.Connection.read_line,
    listener.Connection.send_while_reading,
    end_replies,
    discard_input,
  ]

  claim before read_command(_) { end_replies never called and discard_input never called }

  converse(edit connection) catch e {
    refusal = match e {
      Refusal(given) => given
      listener.EndReason(:too_long) => Refusal(:too_large, "a line is over {max_line_bytes} bytes")
      listener.EndReason(reason) => {
        // A caller that has closed its sending side may still read.
        if reason is :closed { end_replies(connection.socket) }
        fail reason
      }
    }

    deadline = Clock.monotonic() + max_sending_time
    send(edit connection, reply.error(refusal))
    end_replies(connection.socket)
    return discard_input(edit connection, deadline)
  }

  end_replies(connection.socket)
}

fn converse(edit connection: listener.Connection) {
  claim before take_job(_, printer) { last read_command returned :printer(printer) }

  loop {
    match read_command(edit connection) {
      :list_printers => send(edit connection, reply.printers())
      :printer(printer) => take_job(edit connection, printer)
      :quit => return send(edit connection, reply.bye)
      else => fail Refusal(:out_of_order, "expected PRINTERS, PRINTER or QUIT")
    }
  }
}

fn take_job(edit connection: listener.Connection, printer: Printer) {
  claim before read_document(_, _, _, _) { Ticket.add_requirement never failed }

  // The printer can do the job, which meets every REQUIRE that the caller sent.
  claim before reply.quote(quoted) { printer.supports(quoted.agreement.settings) }

  claim before print(_, confirmed) {
    every read_command returned sent {
      if sent is :required(choice) { confirmed.agreement.settings.meets(choice) }
    }
  }

  // Each PREFER is granted, or else it's among those that the quote names as dropped.
  claim before print(_, confirmed) {
    every read_command returned sent {
      if sent is :preferred(choice) {
        confirmed.agreement.settings.meets(choice)
          != confirmed.agreement.dropped.map(dropped => dropped.choice).has(choice)
      }
    }
  }

  // The job is made from the order that was read, and from nothing else.
  claim before reply.quote(quoted) {
    any read_order returned some(order) {
      order.ticket.printer == printer
        and read_document(
          ticket: order.ticket,
          must_fit: order.must_fit,
          heading: order.heading,
        ) returned _
        and quoted.heading == order.heading
        and quoted.selected == ranges.select(order.wanted, quoted.pages.size)
        and quoted.copies == order.copies
    }
  }

  // No text runs off the agreed paper.
  claim before print(_, confirmed) {
    every page in confirmed.pages {
      document.fits(page, document.page_size(confirmed.agreement.settings))
    }
  }

  // Nor does a heading push any off the bottom.
  claim before print(_, confirmed) {
    fits_under(confirmed.pages, confirmed.heading, document.page_size(confirmed.agreement.settings))
  }

  // The job's settings and pages are the ones that were settled for its document.
  claim read_document.calls.size <= 1
  claim before reply.quote(quoted) {
    any read_document returned settled {
      settled.0 == quoted.agreement
        and settled.1.pages == quoted.pages
        and settled.1.overflow == quoted.overflow
    }
  }

  // Only the job that was quoted is printed, once, and only if the caller's last word was CONFIRM.
  claim before print(_, confirmed) {
    reply.quote(job: confirmed) returned _ and last read_command returned :confirm
  }

  claim before print(_, _) { read_command never returned :cancel }
  claim print.calls.size <= 1

  // A job that's confirmed is printed in full, unless the connection ends.
  claim if succeeds {
    after read_command(_) returned :confirm { print returned _ }
  }

  // The quote's text was sent as it is, and the CONFIRM was read after that.
  claim before print(_, confirmed) {
    any reply.quote(quoted) returned text {
      quoted == confirmed and listener.Connection.send_while_reading(bytes: text.bytes) returned _
    }
  }

  claim before print(_, _) {
    after listener.Connection.send_while_reading returned _ { read_command called }
  }

  Order { ticket, wanted, copies, must_fit, heading } =
    read_order(edit connection, printer) else return send(edit connection, "OK canceled\n")

  send(edit connection, "OK send the document, and then a line with only a dot\n")
  (agreement, laid_out) = read_document(edit connection, ticket, must_fit, heading)

  quoted = Job(agreement, laid_out, heading, wanted, copies)
  send(edit connection, reply.quote(quoted))
  match read_command(edit connection) {
    :confirm => print(edit connection, quoted)
    :cancel => send(edit connection, "OK canceled\n")
    else => fail Refusal(:out_of_order, "expected CONFIRM or CANCEL")
  }
}

data Order {
  ticket: Ticket,
  wanted: List<Range> = [ranges.every_page],
  copies: Copies = 1,
  must_fit: Bool = false,
  heading: Heading? = none,
}

// Reads a job's options, up to DATA. Returns none if the caller cancels.
fn read_order(edit connection: listener.Connection, printer: Printer) -> Order? {
  claim if succeeds and result is some(order) {
    order.ticket.printer == printer and is_order_of(order, commands_read())
  }

  claim if succeeds and result is some(order) { has_every_choice(order.ticket) }
  claim if succeeds { read_command never returned :confirm }
  claim if succeeds and result is not none { read_command never returned :cancel }

  // A REQUIRE is only refused if the ticket refuses it.
  claim if fails Refusal(_) {
    not (last read_command returned :required(_)) or Ticket.add_requirement failed _
  }

  var order = Order { ticket: Ticket(printer) }
  loop {
    invariant order.ticket.printer == printer and is_order_of(order, commands_read())
    invariant has_every_choice(order.ticket)

    send(edit connection, "OK\n")
    match read_command(edit connection) {
      :required(choice) => order.ticket.add_requirement(choice)
      :preferred(choice) => order.ticket.add_preference(choice)
      :pages(wanted) => order.wanted = wanted
      :copies(copies) => order.copies = copies
      :fit => order.must_fit = true
      :heading(heading) => order.heading = heading
      :document => return order
      :cancel => return none
      else => fail Refusal(
        :out_of_order,
        "expected REQUIRE, PREFER, PAGES, COPIES, FIT, HEADING, DATA or CANCEL",
      )
    }
  }
}

spec fn commands_read() -> [Command] { read_command.calls.filter_map(call => call.result) }

spec fn has_every_choice(ticket: Ticket) -> Bool {
  every read_command returned sent {
    match sent {
      :required(choice) => ticket.required.has(choice)
      :preferred(choice) => ticket.preferred.has(choice)
      else => true
    }
  }
}

// Whether the order has all that these commands ask for, and nothing more.
spec fn is_order_of(order: Order, commands: [Command]) -> Bool {
  (every choice: Choice {
    order.ticket.required.has(choice) == commands.has(:required(choice))
  })
    and order.ticket.preferred == preferences(commands)
    and order.wanted == last_pages(commands)
    and order.copies == last_copies(commands)
    and order.must_fit == commands.has(:fit)
    and order.heading == last_heading(commands)
}

// Each preference counts from where it's first sent.
spec fn preferences(commands: [Command]) -> [Choice] {
  last = commands.last() else return []
  earlier = preferences(commands[..commands.size - 1])
  if last is :preferred(choice) and not earlier.has(choice) { earlier + [choice] } else { earlier }
}

spec fn last_pages(commands: [Command]) -> [Range] {
  last = commands.last() else return [ranges.every_page]
  if last is :pages(wanted) { wanted } else { last_pages(commands[..commands.size - 1]) }
}

spec fn last_copies(commands: [Command]) -> Int {
  last = commands.last() else return 1
  if last is :copies(copies) { copies } else { last_copies(commands[..commands.size - 1]) }
}

spec fn last_heading(commands: [Command]) -> Heading? {
  last = commands.last() else return none
  if last is :heading(heading) { heading } else { last_heading(commands[..commands.size - 1]) }
}

// Settles the job's settings, and lays its document out for them. FIT has to wait for the whole
// document, and so does a heading whose height depends on the number of pages. Any other job is
// refused as soon as it has too many pages.
fn read_document(
  edit connection: listener.Connection,
  ticket: Ticket,
  must_fit: Bool,
  heading: Heading?,
) -> (Agreement, Document) {
  claim if succeeds { has_whole_document() }
  claim if succeeds {
    fits_under(result.1.pages, heading, document.page_size(result.0.settings))
  }

  // The pages come from one of these, and each claims to keep every row that it wraps.
  claim if succeeds {
    (any read_pages returned made { made == result.1 })
      or any Draft.lay_out returned made { made == result.1 }
  }

  claim if succeeds {
    document.is_layout_of(result.1, lines_received(), document.page_size(result.0.settings))
  }

  // This repeats part of the claim above, in the form that take_job's proof is quickest with.
  claim if succeeds {
    every page in result.1.pages { document.fits(page, document.page_size(result.0.settings)) }
  }

  claim if succeeds {
    every choice in ticket.preferred {
      result.0.settings.meets(choice) != result.0.dropped.map(dropped => dropped.choice).has(choice)
    }
  }

  claim if succeeds {
    if must_fit {
      ticket.is_best_fit(result.0, document.greatest_width(lines_received()))
    } else {
      result.0 == ticket.negotiate()
    }
  }

  // With FIT, no line is wrapped.
  claim if succeeds and must_fit {
    document.all_rows(result.1.pages) == lines_received().flat_map(line => unwrapped(line))
      and result.1.overflow.line_count == 0
  }

  // A job is only too wide if it has FIT, and nothing that it may use could hold its lines.
  claim if fails Refusal(refusal) and refusal.code is :too_wide {
    must_fit and has_whole_document() and every settings: Settings {
      not ticket.could_hold(settings, document.greatest_width(lines_received()))
    }
  }

  if must_fit {
    held = read_draft(edit connection)
    agreement = ticket.fit(held.widest)
    return (agreement, room.lay_out(held, heading, document.page_size(agreement.settings)))
  }

  agreement = ticket.negotiate()
  size = document.page_size(agreement.settings)
  laid_out = match room.known_in_advance(heading, size) {
    some(known) => read_pages(edit connection, known)
    none => room.lay_out(read_draft(edit connection), heading, size)
  }

  (agreement, laid_out)
}

fn read_draft(edit connection: listener.Connection) -> Draft {
  claim if succeeds { has_whole_document() and result.lines() == lines_received() }
  claim if fails Refusal(refusal) { refusal.code is not :too_wide }

  var held = Draft()
  loop {
    invariant held.lines() == lines_received()

    line = read_document_line(edit connection) else return held
    held.add_line(line)
  }
}

fn read_pages(edit connection: listener.Connection, page_size: PageSize) -> Document {
  claim if succeeds {
    has_whole_document() and document.is_layout_of(result, lines_received(), page_size)
  }

  claim if succeeds { document.all_rows(result.pages) == document.rows_wrapped() }
  claim if fails Refusal(refusal) { refusal.code is not :too_wide }

  var paginator = Paginator(page_size)
  loop {
    invariant paginator.page_size == page_size and paginator.holds(lines_received())
    invariant paginator.rows() == document.rows_wrapped()

    spec earlier = lines_received()
    spec before = paginator
    line = read_document_line(edit connection) else return paginator.finish()
    prove lines_received() == earlier + [line]
    paginator.add_line(line)
    proof document.holds_one_more(before, paginator, earlier, line)
  }
}

// Sends the copies one after another. Only one sheet's text is held at a time.
fn print(edit connection: listener.Connection, confirmed: Job) {
  claim if succeeds {
    send_sheet.calls.size == confirmed.sheet_count() and send_sheet never failed
  }

  claim before send_sheet(_, number, copy_number, sheet, job) {
    number == send_sheet.calls.size + 1
      and 1 <= copy_number <= confirmed.copies
      and confirmed.sheets.get(number - 1 - (copy_number - 1) * confirmed.sheets.size) == sheet
      and job == confirmed
  }

  // Nothing else is sent but the closing line, which counts the sheets that really went.
  claim if succeeds {
    listener.Connection.send_while_reading.calls.size == send_sheet.calls.size + 1
      and last listener.Connection.send_while_reading(_, bytes) returned _
      and bytes == "OK printed sheets={send_sheet.calls.size}\n".bytes
  }

  per_copy = confirmed.sheets.size
  for at in 0..confirmed.sheet_count() {
    send_sheet(
      edit connection,
      at + 1,
      at / per_copy + 1,
      confirmed.sheets[at % per_copy],
      confirmed,
    )
  }

  send(edit connection, "OK printed sheets={confirmed.sheet_count()}\n")
}

fn send_sheet(
  edit connection: listener.Connection,
  number: Int,
  copy_number: Int,
  sheet: Sheet,
  job: Job,
) {
  // This sheet's layout is sent once, and nothing else is.
  claim if succeeds {
    listener.Connection.send_while_reading.calls.size == 1
      and listener.Connection.send_while_reading never failed
  }

  claim before listener.Connection.send_while_reading(_, bytes) {
    last reply.layout(number, copy_number, sheet, job) returned text and bytes == text.bytes
  }

  // Sending never waits for a caller that reads quickly, so the others need to be given a turn.
  if not tasks.yield_now() { fail listener.EndReason.aborted }
  send(edit connection, reply.layout(number, copy_number, sheet, job))
}
