// Holds one connection's conversation. Each stage of a job has its own module in talk/.
import server/listener
import ./document
import ./job { Job }
import ./printer { Printer }
import ./ranges
import ./refusal { Refusal }
import ./reply
import ./room { fits_under }
import ./talk/closing { Ending }
import ./talk/intake { Settled, read_document }
import ./talk/limits { max_line_bytes }
import ./talk/order { Order, read_order }
import ./talk/printing { print }
import ./talk/wire { read_command, send }
import ./ticket { Ticket }

// Any refusal ends the connection. A script may send its whole job without waiting for replies, and
// the rest mustn't run without the line that was refused.
pub fn handle_connection(edit connection: listener.Connection) {
  claim before read_command(_) {
    read_command never failed
      and Ticket.add_requirement never failed
      and read_document never failed
      and take_job never failed
  }

  // The other claims see input as calls of `read_line`, and replies as calls of
  // `send_while_reading`. So only closing may use the socket in another way, after the last
  // command.
  claim never uses network except [
    listener.Connection.read_line,
    listener.Connection.send_while_reading,
    closing.end_replies,
    closing.discard_input,
  ]

  claim before read_command(_) {
    closing.end_replies never called and closing.discard_input never called
  }

  ending = converse(edit connection) catch e {
    match e {
      Refusal(refusal) => :refused(refusal)
      listener.EndReason(:too_long) =>
        :refused(Refusal(:too_large, "a line is over {max_line_bytes} bytes"))
      listener.EndReason(:closed) => :end_of_input
      listener.EndReason(reason) => fail reason  // The listener ends it, with `send_goodbye`.
    }
  }

  closing.close(edit connection, ending)
}

fn converse(edit connection: listener.Connection) -> Ending {
  claim before take_job(_, printer) { last read_command returned :printer(printer) }

  loop {
    match read_command(edit connection) {
      :list_printers => send(edit connection, reply.printers())
      :printer(printer) => take_job(edit connection, printer)
      :quit => {
        send(edit connection, reply.bye)
        return :quit
      }
      else => fail Refusal(:out_of_order, "expected PRINTERS, PRINTER or QUIT")
    }
  }
}

fn take_job(edit connection: listener.Connection, printer: Printer) {
  claim before read_document(_, _, _, _) { Ticket.add_requirement never failed }

  // The printer can do the job, which meets every REQUIRE that the caller sent.
  claim before reply.quote(quoted) { printer.supports(quoted.agreement.settings) }

  claim before print(_, confirmed) {
    every read_command returned sent {
      if sent is :required(choice) { confirmed.agreement.settings.meets(choice) }
    }
  }

  // Each PREFER is granted, or else it's among those that the quote names as dropped.
  claim before print(_, confirmed) {
    every read_command returned sent {
      if sent is :preferred(choice) {
        confirmed.agreement.settings.meets(choice)
          != confirmed.agreement.dropped.map(dropped => dropped.choice).has(choice)
      }
    }
  }

  // The job is made from the order that was read, and from nothing else.
  claim before reply.quote(quoted) {
    any read_order returned some(order) {
      order.ticket.printer == printer
        and read_document(
          ticket: order.ticket,
          must_fit: order.must_fit,
          heading: order.heading,
        ) returned _
        and quoted.heading == order.heading
        and quoted.selected == ranges.select(order.wanted, quoted.pages.size)
        and quoted.copies == order.copies
    }
  }

  // No text runs off the agreed paper.
  claim before print(_, confirmed) {
    every page in confirmed.pages {
      document.fits(page, document.page_size(confirmed.agreement.settings))
    }
  }

  // Nor does a heading push any off the bottom.
  claim before print(_, confirmed) {
    fits_under(confirmed.pages, confirmed.heading, document.page_size(confirmed.agreement.settings))
  }

  // The job's settings and pages are the ones that were settled for its document.
  claim read_document.calls.size <= 1
  claim before reply.quote(quoted) {
    any read_document returned settled {
      settled.agreement == quoted.agreement
        and settled.laid_out.pages == quoted.pages
        and settled.laid_out.overflow == quoted.overflow
    }
  }

  // Only the job that was quoted is printed, once, and only if the caller's last word was CONFIRM.
  claim before print(_, confirmed) {
    reply.quote(job: confirmed) returned _ and last read_command returned :confirm
  }

  claim before print(_, _) { read_command never returned :cancel }
  claim print.calls.size <= 1

  // A job that's confirmed is printed in full, unless the connection ends.
  claim if succeeds {
    after read_command(_) returned :confirm { print returned _ }
  }

  // The quote's text was sent as it is, and the CONFIRM was read after that.
  claim before print(_, confirmed) {
    any reply.quote(quoted) returned text {
      quoted == confirmed and listener.Connection.send_while_reading(bytes: text.bytes) returned _
    }
  }

  claim before print(_, _) {
    after listener.Connection.send_while_reading returned _ { read_command called }
  }

  Order { ticket, wanted, copies, must_fit, heading } =
    read_order(edit connection, printer) else return send(edit connection, "OK canceled\n")

  send(edit connection, "OK send the document, and then a line with only a dot\n")
  Settled { agreement, laid_out } = read_document(edit connection, ticket, must_fit, heading)

  quoted = Job(agreement, laid_out, heading, wanted, copies)
  send(edit connection, reply.quote(quoted))
  match read_command(edit connection) {
    :confirm => print(edit connection, quoted)
    :cancel => send(edit connection, "OK canceled\n")
    else => fail Refusal(:out_of_order, "expected CONFIRM or CANCEL")
  }
}
