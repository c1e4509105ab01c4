// Handles one connection.
import net
import tasks
import server/listener
import ./command { Command }
import ./document { Document, PageSize, Paginator }
import ./draft { Draft }
import ./heading { Heading }
import ./job { Copies, Job }
import ./line { unwrapped }
import ./printer { Choice, Printer, Settings }
import ./ranges { Range }
import ./refusal { Refusal }
import ./reply
import ./room { fits_under }
import ./sheets { Sheet }
import ./ticket { Agreement, Ticket }

const bye = "OK bye\n"

const max_line_bytes = 64 << 10

// What a caller may send beyond a reply that it hasn't read. That's room for any one job.
const max_sent_ahead = 12 << 20

const max_silence = 1m
const max_sending_time = 5m

// A caller may take its time over sending the next job, and then over starting to read.
const max_unread_time = max_sending_time + max_silence

// Beyond the document's size, each line may be sent with a CR and a doubled dot. A page has a line
// for each row at most, and one for a form feed. What's left over is for the job's commands.
test "the longest job can be sent ahead, whatever its settings" {
  for settings in each(Printer.all).abilities() {
    most_lines = document.max_pages * (document.page_size(settings).rows + 1)
    expect document.max_bytes + 2 * most_lines + 14 * (max_line_bytes + 2) + 1000 <= max_sent_ahead
  }
}

pub const options: listener.Options = listener.Options {
  shutdown_timeout: 4s,
  files_per_connection: 0,
  idle_timeout: max_silence,
  request_read_timeout: max_sending_time,
  write_timeout: max_unread_time,
  memory_per_connection: 3 * document.max_bytes + max_sent_ahead,
  limits: tasks.Limits {
    cpu: :per_slice(10s),
    memory: 6 * document.max_bytes + 3 * max_sent_ahead,
  },
}

// Any refusal ends the connection. A script may send its whole job without waiting for replies, and
// the rest mustn't run without the line that was refused.
pub fn handle_connection(edit connection: listener.Connection) {
  claim before read_command(_) {
    read_command never failed
      and Ticket.add_requirement never failed
      and read_document never failed
      and take_job never failed
  }

  // The claims below are about the first two calls, so nothing else may read or write until the
  // last command has run.
  claim never uses network except [
    listener.Connection.read_line,
    listener.Connection.send_while_reading,
    end_replies,
    discard_input,
  ]

  claim before read_command(_) { end_replies never called and discard_input never called }

  converse(edit connection) catch e {
    refusal = match e {
      Refusal(given) => given
      listener.EndReason(:too_long) => Refusal(:too_large, "a line is over {max_line_bytes} bytes")
      listener.EndReason(reason) => {
        // A caller that has closed its sending side may still read.
        if reason is :closed { end_replies(connection.socket) }
        fail reason
      }
    }

    deadline = Clock.monotonic() + max_sending_time
    send(edit connection, reply.error(refusal))
    end_replies(connection.socket)
    return discard_input(edit connection, deadline)
  }

  end_replies(connection.socket)
}

// Linux soon gives up on the replies of a closed socket, so this keeps it open until they arrive.
fn end_replies(socket: net.Conn) {
  // If the caller may have closed its side, nothing would cut the wait short. So it sees the end
  // afterward, or it could call again and find its old connection in the way.
  if Net.peek(socket) is :quiet { Net.shutdown(socket) }
  tasks.limit_waits(max_unread_time, () => wait_for_delivery(socket))
  Net.shutdown(socket)
}

// This discards any input, since the caller may not read until it has sent everything.
fn wait_for_delivery(socket: net.Conn) {
  var pause = 1ms
  while has_undelivered_replies(socket) and not listener.is_draining() {
    var discarded = List<u8>()
    match tasks.limit_waits(pause, () => Net.read(socket, edit discarded, max_line_bytes)) {
      :ok(_) | :timed_out => {}
      :closed if has_undelivered_replies(socket) and Net.peek(socket) is not :broken =>
        _ = tasks.sleep(pause)
      else => return
    }

    pause = min(pause * 2, 50ms)
  }
}

// A caller's machine is slow to acknowledge the goodbye, and the end of the replies, which counts
// as a byte. Waiting for just those would keep the next caller out of a full server.
fn has_undelivered_replies(socket: net.Conn) -> Bool { Net.unacked_bytes(socket) > bye.size + 1 }

// Reads the rest of a job that was refused. If any of it reached a closed socket, the connection
// would be reset, and the caller would lose the replies that it hasn't read.
fn discard_input(edit connection: listener.Connection, deadline: MonotonicTime) {
  tasks.limit_waits(deadline - Clock.monotonic(), () => {
    var discarded = 0
    while discarded <= max_sent_ahead {
      connection.mark_idle()  // A shutdown doesn't wait for this.
      discarded += connection.read_some(max_line_bytes).size
    }
  }) catch _ {}  // The caller has had its error, and mustn't get another for how this ends.
}

fn converse(edit connection: listener.Connection) {
  claim before take_job(_, printer) { last read_command returned :printer(printer) }

  loop {
    match read_command(edit connection) {
      :list_printers => send(edit connection, reply.printers())
      :printer(printer) => take_job(edit connection, printer)
      :quit => return send(edit connection, bye)
      else => fail Refusal(:out_of_order, "expected PRINTERS, PRINTER or QUIT")
    }
  }
}

fn take_job(edit connection: listener.Connection, printer: Printer) {
  claim before read_document(_, _, _, _) { Ticket.add_requirement never failed }

  // The printer can do the job, which meets every REQUIRE that the caller sent.
  claim before reply.quote(quoted) { printer.supports(quoted.agreement.settings) }

  claim before print(_, confirmed) {
    every read_command returned sent {
      if sent is :required(choice) { confirmed.agreement.settings.meets(choice) }
    }
  }

  // Each PREFER is granted, or else it's among those that the quote names as dropped.
  claim before print(_, confirmed) {
    every read_command returned sent {
      if sent is :preferred(choice) {
        confirmed.agreement.settings.meets(choice)
          != confirmed.agreement.dropped.map(dropped => dropped.choice).has(choice)
      }
    }
  }

  // The job is made from the order that was read, and from nothing else.
  claim before reply.quote(quoted) {
    any read_order returned some(order) {
      order.ticket.printer == printer
        and read_document(
          ticket: order.ticket,
          must_fit: order.must_fit,
          heading: order.heading,
        ) returned _
        and quoted.heading == order.heading
        and quoted.selected == ranges.select(order.wanted, quoted.pages.size)
        and quoted.copies == order.copies
    }
  }

  // No text runs off the agreed paper.
  claim before print(_, confirmed) {
    every page in confirmed.pages {
      document.fits(page, document.page_size(confirmed.agreement.settings))
    }
  }

  // Nor does a heading push any off the bottom.
  claim before print(_, confirmed) {
    fits_under(confirmed.pages, confirmed.heading, document.page_size(confirmed.agreement.settings))
  }

  // The job's settings and pages are the ones that were settled for its document.
  claim read_document.calls.size <= 1
  claim before reply.quote(quoted) {
    any read_document returned settled {
      settled.0 == quoted.agreement
        and settled.1.pages == quoted.pages
        and settled.1.overflow == quoted.overflow
    }
  }

  // Only the job that was quoted is printed, once, and only if the caller's last word was CONFIRM.
  claim before print(_, confirmed) {
    reply.quote(job: confirmed) returned _ and last read_command returned :confirm
  }

  claim before print(_, _) { read_command never returned :cancel }
  claim print.calls.size <= 1

  // A job that's confirmed is printed in full, unless the connection ends.
  claim if succeeds {
    after read_command(_) returned :confirm { print returned _ }
  }

  // The quote's text was sent as it is, and the CONFIRM was read after that.
  claim before print(_, confirmed) {
    any reply.quote(quoted) returned text {
      quoted == confirmed and listener.Connection.send_while_reading(bytes: text.bytes) returned _
    }
  }

  claim before print(_, _) {
    after listener.Connection.send_while_reading returned _ { read_command called }
  }

  Order { ticket, wanted, copies, must_fit, heading } =
    read_order(edit connection, printer) else return send(edit connection, "OK canceled\n")

  send(edit connection, "OK send the document, and then a line with only a dot\n")
  (agreement, laid_out) = read_document(edit connection, ticket, must_fit, heading)

  quoted = Job(agreement, laid_out, heading, wanted, copies)
  send(edit connection, reply.quote(quoted))
  match read_command(edit connection) {
    :confirm => print(edit connection, quoted)
    :cancel => send(edit connection, "OK canceled\n")
    else => fail Refusal(:out_of_order, "expected CONFIRM or CANCEL")
  }
}

data Order {
  ticket: Ticket,
  wanted: List<Range> = [ranges.every_page],
  copies: Copies = 1,
  must_fit: Bool = false,
  heading: Heading? = none,
}

// Reads a job's options, up to DATA. Returns none if the caller cancels.
fn read_order(edit connection: listener.Connection, printer: Printer) -> Order? {
  claim if succeeds and result is some(order) {
    order.ticket.printer == printer and is_order_of(order, commands_read())
  }

  claim if succeeds and result is some(order) { has_every_choice(order.ticket) }
  claim if succeeds { read_command never returned :confirm }
  claim if succeeds and result is not none { read_command never returned :cancel }

  // A REQUIRE is only refused if the ticket refuses it.
  claim if fails Refusal(_) {
    not (last read_command returned :required(_)) or Ticket.add_requirement failed _
  }

  var order = Order { ticket: Ticket(printer) }
  loop {
    invariant order.ticket.printer == printer and is_order_of(order, commands_read())
    invariant has_every_choice(order.ticket)

    send(edit connection, "OK\n")
    match read_command(edit connection) {
      :required(choice) => order.ticket.add_requirement(choice)
      :preferred(choice) => order.ticket.add_preference(choice)
      :pages(wanted) => order.wanted = wanted
      :copies(copies) => order.copies = copies
      :fit => order.must_fit = true
      :heading(heading) => order.heading = heading
      :document => return order
      :cancel => return none
      else => fail Refusal(
        :out_of_order,
        "expected REQUIRE, PREFER, PAGES, COPIES, FIT, HEADING, DATA or CANCEL",
      )
    }
  }
}

spec fn commands_read() -> [Command] { read_command.calls.filter_map(call => call.result) }

spec fn has_every_choice(ticket: Ticket) -> Bool {
  every read_command returned sent {
    match sent {
      :required(choice) => ticket.required.has(choice)
      :preferred(choice) => ticket.preferred.has(choice)
      else => true
    }
  }
}

// Whether the order has all that these commands ask for, and nothing more.
spec fn is_order_of(order: Order, commands: [Command]) -> Bool {
  (every choice: Choice {
    order.ticket.required.has(choice) == commands.has(:required(choice))
  })
    and order.ticket.preferred == preferences(commands)
    and order.wanted == last_pages(commands)
    and order.copies == last_copies(commands)
    and order.must_fit == commands.has(:fit)
    and order.heading == last_heading(commands)
}

// Each preference counts from where it's first sent.
spec fn preferences(commands: [Command]) -> [Choice] {
  last = commands.last() else return []
  earlier = preferences(commands[..commands.size - 1])
  if last is :preferred(choice) and not earlier.has(choice) { earlier + [choice] } else { earlier }
}

spec fn last_pages(commands: [Command]) -> [Range] {
  last = commands.last() else return [ranges.every_page]
  if last is :pages(wanted) { wanted } else { last_pages(commands[..commands.size - 1]) }
}

spec fn last_copies(commands: [Command]) -> Int {
  last = commands.last() else return 1
  if last is :copies(copies) { copies } else { last_copies(commands[..commands.size - 1]) }
}

spec fn last_heading(commands: [Command]) -> Heading? {
  last = commands.last() else return none
  if last is :heading(heading) { heading } else { last_heading(commands[..commands.size - 1]) }
}

// Settles the job's settings, and lays its document out for them. FIT has to wait for the whole
// document, and so does a heading whose height depends on the number of pages. Any other job is
// refused as soon as it has too many pages.
fn read_document(
  edit connection: listener.Connection,
  ticket: Ticket,
  must_fit: Bool,
  heading: Heading?,
) -> (Agreement, Document) {
  claim if succeeds { has_whole_document() }
  claim if succeeds {
    fits_under(result.1.pages, heading, document.page_size(result.0.settings))
  }

  // The pages come from one of these, and each claims to keep every row that it wraps.
  claim if succeeds {
    (any read_pages returned made { made == result.1 })
      or any Draft.lay_out returned made { made == result.1 }
  }

  claim if succeeds {
    document.is_layout_of(result.1, lines_received(), document.page_size(result.0.settings))
  }

  // This repeats part of the claim above, in the form that take_job's proof is quickest with.
  claim if succeeds {
    every page in result.1.pages { document.fits(page, document.page_size(result.0.settings)) }
  }

  claim if succeeds {
    every choice in ticket.preferred {
      result.0.settings.meets(choice) != result.0.dropped.map(dropped => dropped.choice).has(choice)
    }
  }

  claim if succeeds {
    if must_fit {
      ticket.is_best_fit(result.0, document.greatest_width(lines_received()))
    } else {
      result.0 == ticket.negotiate()
    }
  }

  // With FIT, no line is wrapped.
  claim if succeeds and must_fit {
    document.all_rows(result.1.pages) == lines_received().flat_map(line => unwrapped(line))
      and result.1.overflow.line_count == 0
  }

  // A job is only too wide if it has FIT, and nothing that it may use could hold its lines.
  claim if fails Refusal(refusal) and refusal.code is :too_wide {
    must_fit and has_whole_document() and every settings: Settings {
      not ticket.could_hold(settings, document.greatest_width(lines_received()))
    }
  }

  if must_fit {
    held = read_draft(edit connection)
    agreement = ticket.fit(held.widest)
    return (agreement, room.lay_out(held, heading, document.page_size(agreement.settings)))
  }

  agreement = ticket.negotiate()
  size = document.page_size(agreement.settings)
  laid_out = match room.known_in_advance(heading, size) {
    some(known) => read_pages(edit connection, known)
    none => room.lay_out(read_draft(edit connection), heading, size)
  }

  (agreement, laid_out)
}

fn read_draft(edit connection: listener.Connection) -> Draft {
  claim if succeeds { has_whole_document() and result.lines() == lines_received() }
  claim if fails Refusal(refusal) { refusal.code is not :too_wide }

  var held = Draft()
  loop {
    invariant held.lines() == lines_received()

    line = read_document_line(edit connection) else return held
    held.add_line(line)
  }
}

fn read_pages(edit connection: listener.Connection, page_size: PageSize) -> Document {
  claim if succeeds {
    has_whole_document() and document.is_layout_of(result, lines_received(), page_size)
  }

  claim if succeeds { document.all_rows(result.pages) == document.rows_wrapped() }
  claim if fails Refusal(refusal) { refusal.code is not :too_wide }

  var paginator = Paginator(page_size)
  loop {
    invariant paginator.page_size == page_size and paginator.holds(lines_received())
    invariant paginator.rows() == document.rows_wrapped()

    spec earlier = lines_received()
    spec before = paginator
    line = read_document_line(edit connection) else return paginator.finish()
    prove lines_received() == earlier + [line]
    paginator.add_line(line)
    proof document.holds_one_more(before, paginator, earlier, line)
  }
}

// Returns none for the closing dot.
fn read_document_line(edit connection: listener.Connection) -> List<u8>? {
  var line = connection.read_line(max_line_bytes)
  if line == "." { return none }

  // A leading dot is doubled, as in SMTP. One that a caller forgot to double is kept.
  if line.starts_with("..") { line.remove(0) }
  line
}

// Reading went on to the closing dot, and no line was left out because it couldn't be read.
spec fn has_whole_document() -> Bool {
  listener.Connection.read_line never failed
    and last listener.Connection.read_line returned line
    and line == "."
}

spec fn lines_received() -> [List<u8>] {
  listener.Connection.read_line.calls.flat_map(call => lines_sent(call.result else []))
}

// The closing dot and the first of two leading dots are the protocol's, and not the document's.
spec fn lines_sent(line: [u8]) -> [List<u8>] {
  is_escaped = line.size >= 2 and line[0] == '.' and line[1] == '.'
  if line == "." { [] } else if is_escaped { [line[1..]] } else { [line] }
}

// Sends the copies one after another. Only one sheet's text is held at a time.
fn print(edit connection: listener.Connection, confirmed: Job) {
  claim if succeeds {
    send_sheet.calls.size == confirmed.sheet_count() and send_sheet never failed
  }

  claim before send_sheet(_, number, copy_number, sheet, job) {
    number == send_sheet.calls.size + 1
      and 1 <= copy_number <= confirmed.copies
      and confirmed.sheets.get(number - 1 - (copy_number - 1) * confirmed.sheets.size) == sheet
      and job == confirmed
  }

  // Nothing else is sent but the closing line, which counts the sheets that really went.
  claim if succeeds {
    listener.Connection.send_while_reading.calls.size == send_sheet.calls.size + 1
      and last listener.Connection.send_while_reading(_, bytes) returned _
      and bytes == "OK printed sheets={send_sheet.calls.size}\n".bytes
  }

  per_copy = confirmed.sheets.size
  for at in 0..confirmed.sheet_count() {
    send_sheet(
      edit connection,
      at + 1,
      at / per_copy + 1,
      confirmed.sheets[at % per_copy],
      confirmed,
    )
  }

  send(edit connection, "OK printed sheets={confirmed.sheet_count()}\n")
}

fn send_sheet(
  edit connection: listener.Connection,
  number: Int,
  copy_number: Int,
  sheet: Sheet,
  job: Job,
) {
  // This sheet's layout is sent once, and nothing else is.
  claim if succeeds {
    listener.Connection.send_while_reading.calls.size == 1
      and listener.Connection.send_while_reading never failed
  }

  claim before listener.Connection.send_while_reading(_, bytes) {
    last reply.layout(number, copy_number, sheet, job) returned text and bytes == text.bytes
  }

  // Sending never waits for a caller that reads quickly, so the others need to be given a turn.
  if not tasks.yield_now() { fail listener.EndReason.aborted }
  send(edit connection, reply.layout(number, copy_number, sheet, job))
}

fn read_command(edit connection: listener.Connection) -> Command {
  // No line is skipped, and none is taken for another command.
  claim if succeeds {
    listener.Connection.read_line.calls.size == 1
      and last listener.Connection.read_line returned line
      and command.parse(line) == result
  }

  connection.mark_idle()
  command.parse(connection.read_line(max_line_bytes))
}

fn send(edit connection: listener.Connection, text: Str) {
  connection.send_while_reading(text, max_sent_ahead)
}

// The listener calls this when it ends a connection itself. A line that's too long never gets here.
pub fn send_goodbye(socket: net.Conn, reason: listener.EndReason) {
  refusal = match reason {
    :full => Refusal(:busy, "try again later")
    :idle => Refusal(:timeout, "waited too long for input")
    :draining => Refusal(:shutting_down, "try again later")
    :too_long | :stopped(_) | :closed | :aborted => return
  }

  _ = Net.write(socket, reply.error(refusal))
}
