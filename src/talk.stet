// Handles one connection.
import net
import tasks
import server/listener
import ./command { Command }
import ./printer { Printer }
import ./refusal { Refusal }
import ./reply
import ./ticket { Ticket }

const max_line_size = 64 << 10

pub const options: listener.Options = listener.Options {
  shutdown_timeout: 4s,
  files_per_connection: 0,
  memory_per_connection: 1 << 20,
  limits: tasks.Limits { cpu: :per_slice(10s), memory: 4 << 20 },
}

// Any refusal ends the connection. A script may send its whole job without waiting for replies, and
// the rest mustn't run without the line that was refused.
pub fn handle_connection(edit connection: listener.Connection) {
  converse(edit connection) catch Refusal(refusal) { connection.send(reply.error(refusal)) }
}

fn converse(edit connection: listener.Connection) {
  loop {
    match read_command(edit connection) {
      :list_printers => connection.send(reply.printers())
      :printer(printer) => take_job(edit connection, printer)
      :quit => return connection.send("OK bye\n")
      else => fail Refusal(:out_of_order, "expected PRINTERS, PRINTER or QUIT")
    }
  }
}

fn take_job(edit connection: listener.Connection, printer: Printer) {
  var ticket = Ticket(printer)
  loop {
    connection.send("OK\n")
    match read_command(edit connection) {
      :required(choice) => ticket.add_requirement(choice)
      :preferred(choice) => ticket.add_preference(choice)
      :cancel => return connection.send("OK canceled\n")
      else => fail Refusal(:out_of_order, "expected REQUIRE, PREFER or CANCEL")
    }
  }
}

fn read_command(edit connection: listener.Connection) -> Command {
  connection.mark_idle()
  command.parse(connection.read_line(max_line_size))
}

// The listener calls this when it ends a connection itself.
pub fn send_goodbye(socket: net.Conn, reason: listener.EndReason) {
  refusal = match reason {
    :full => Refusal(:busy, "try again later")
    :idle => Refusal(:timeout, "waited too long for input")
    :draining => Refusal(:shutting_down, "try again later")
    :too_long => Refusal(:too_large, "a line is over {max_line_size} bytes")
    :stopped(_) | :closed | :aborted => return
  }

  _ = Net.write(socket, reply.error(refusal))
}
