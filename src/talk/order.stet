// Reads what a caller asks of a job, before its document.
import server/listener
import ../command { Command }
import ../heading { Heading }
import ../job { Copies }
import ../printer { Choice, Printer }
import ../ranges { Range }
import ../refusal { Refusal }
import ../ticket { Ticket }
import ./wire { read_command, send }

pub data Order {
  ticket: Ticket,
  wanted: List<Range> = [ranges.every_page],
  copies: Copies = 1,
  must_fit: Bool = false,
  heading: Heading? = none,
}

// Reads a job's options, up to DATA. Returns none if the caller cancels.
pub fn read_order(edit connection: listener.Connection, printer: Printer) -> Order? {
  claim if succeeds and result is some(order) {
    order.ticket.printer == printer and is_order_of(order, commands_read())
  }

  claim if succeeds and result is some(order) { has_every_choice(order.ticket) }
  claim if succeeds { read_command never returned :confirm }
  claim if succeeds and result is not none { read_command never returned :cancel }

  // A REQUIRE is only refused if the ticket refuses it.
  claim if fails Refusal(_) {
    not (last read_command returned :required(_)) or Ticket.add_requirement failed _
  }

  var order = Order { ticket: Ticket(printer) }
  loop {
    invariant order.ticket.printer == printer and is_order_of(order, commands_read())
    invariant has_every_choice(order.ticket)

    send(edit connection, "OK\n")
    match read_command(edit connection) {
      :required(choice) => order.ticket.add_requirement(choice)
      :preferred(choice) => order.ticket.add_preference(choice)
      :pages(wanted) => order.wanted = wanted
      :copies(copies) => order.copies = copies
      :fit => order.must_fit = true
      :heading(heading) => order.heading = heading
      :document => return order
      :cancel => return none
      else => fail Refusal(
        :out_of_order,
        "expected REQUIRE, PREFER, PAGES, COPIES, FIT, HEADING, DATA or CANCEL",
      )
    }
  }
}

spec fn commands_read() -> [Command] { read_command.calls.filter_map(call => call.result) }

spec fn has_every_choice(ticket: Ticket) -> Bool {
  every read_command returned sent {
    match sent {
      :required(choice) => ticket.required.has(choice)
      :preferred(choice) => ticket.preferred.has(choice)
      else => true
    }
  }
}

// Whether the order has all that these commands ask for, and nothing more.
spec fn is_order_of(order: Order, commands: [Command]) -> Bool {
  (every choice: Choice {
    order.ticket.required.has(choice) == commands.has(:required(choice))
  })
    and order.ticket.preferred == preferences(commands)
    and order.wanted == last_pages(commands)
    and order.copies == last_copies(commands)
    and order.must_fit == commands.has(:fit)
    and order.heading == last_heading(commands)
}

// Each preference counts from where it's first sent.
spec fn preferences(commands: [Command]) -> [Choice] {
  last = commands.last() else return []
  earlier = preferences(commands[..commands.size - 1])
  if last is :preferred(choice) and not earlier.has(choice) { earlier + [choice] } else { earlier }
}

spec fn last_pages(commands: [Command]) -> [Range] {
  last = commands.last() else return [ranges.every_page]
  if last is :pages(wanted) { wanted } else { last_pages(commands[..commands.size - 1]) }
}

spec fn last_copies(commands: [Command]) -> Int {
  last = commands.last() else return 1
  if last is :copies(copies) { copies } else { last_copies(commands[..commands.size - 1]) }
}

spec fn last_heading(commands: [Command]) -> Heading? {
  last = commands.last() else return none
  if last is :heading(heading) { heading } else { last_heading(commands[..commands.size - 1]) }
}
