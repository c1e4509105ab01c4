// print-intake --listen HOST:PORT
//
// Takes print jobs over TCP, and works out which pages land on each side of each sheet.

import cli
import net
import runtime
import tasks
import server/listener
import ./reply
import ./talk
import ./talk/closing
import ./talk/limits
import ./talk/printing
import ./talk/wire

// The claims on these functions cover every sheet, since there's no other way to produce one.
claim never uses reply.layout except [printing.send_sheet]
claim never uses printing.send_sheet except [printing.print]
claim never uses printing.print except [talk.take_job]

// Likewise, every line is read as a command or as part of a document.
claim never uses listener.Connection.read_line except [wire.read_command, wire.read_document_line]

// `send` doesn't read while it waits, so it and a caller that's still sending would wait forever.
claim never uses listener.Connection.send except [listener.Connection.send_while_reading]

data Options is cli.Cli {
  listen: net.Address,  // where callers connect
}

// The listener gives half of the memory to connections, and there has to be room for one.
const min_memory = 2 * limits.options.memory_per_connection

// The exit code is 2 for a bad option, and 1 for any other failure.
fn main() {
  Options { listen: address } = cli.read<Options>("print-intake")
  if runtime.read(:memory_limit) is some(limit) and limit < min_memory {
    Log.line("the server needs {min_memory >> 20} MiB of memory, and has {limit >> 20} MiB")
    tasks.quit(1)
  }

  // Unless it's given a number, a full listener still takes a caller from a new address.
  max_connections = limits.options.effective_max_connections()
  has_listened = listener.serve(
    address.host,
    address.port,
    listener.Options { ..limits.options, max_connections },
    port => Console.line("listening on {address.line_with_port(port)}"),
    connection => talk.handle_connection(edit connection),
    closing.send_goodbye,
  )
  if not has_listened { tasks.quit(1) }
}
