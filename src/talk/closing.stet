// Ends a connection without losing the replies that its caller hasn't read.
import net
import tasks
import server/listener
import ../refusal { Refusal }
import ../reply
import ./limits { max_line_bytes, max_sending_time, max_sent_ahead, max_unread_time }
import ./wire { send }

// The endings after which a caller may still read, even one that has closed its sending side.
pub type Ending = quit | end_of_input | refused(Refusal)

pub fn close(edit connection: listener.Connection, ending: Ending) {
  deadline = Clock.monotonic() + max_sending_time
  if ending is :refused(refusal) { send(edit connection, reply.error(refusal)) }
  end_replies(connection.socket)
  match ending {
    :quit => {}
    :end_of_input => fail listener.EndReason.closed
    :refused(_) => discard_input(edit connection, deadline)
  }
}

// Linux soon gives up on the replies of a closed socket, so this keeps it open until they arrive.
fn end_replies(socket: net.Conn) {
  // If the caller may have closed its side, nothing would cut the wait short. So it sees the end
  // afterward, or it could call again and find its old connection in the way.
  if Net.peek(socket) is :quiet { Net.shutdown(socket) }
  tasks.limit_waits(max_unread_time, () => wait_for_delivery(socket))
  Net.shutdown(socket)
}

// This discards any input, since the caller may not read until it has sent everything.
fn wait_for_delivery(socket: net.Conn) {
  var pause = 1ms
  while has_undelivered_replies(socket) and not listener.is_draining() {
    var discarded = List<u8>()
    match tasks.limit_waits(pause, () => Net.read(socket, edit discarded, max_line_bytes)) {
      :ok(_) | :timed_out => {}
      :closed if has_undelivered_replies(socket) and Net.peek(socket) is not :broken =>
        _ = tasks.sleep(pause)
      else => return
    }

    pause = min(pause * 2, 50ms)
  }
}

// A caller's machine is slow to acknowledge the goodbye, and the end of the replies, which counts
// as a byte. Waiting for just those would keep the next caller out of a full server.
fn has_undelivered_replies(socket: net.Conn) -> Bool {
  Net.unacked_bytes(socket) > reply.bye.size + 1
}

// Reads the rest of a job that was refused. If any of it reached a closed socket, the connection
// would be reset, and the caller would lose the replies that it hasn't read.
fn discard_input(edit connection: listener.Connection, deadline: MonotonicTime) {
  tasks.limit_waits(deadline - Clock.monotonic(), () => {
    var discarded = 0
    while discarded <= max_sent_ahead {
      connection.mark_idle()  // A shutdown doesn't wait for this.
      discarded += connection.read_some(max_line_bytes).size
    }
  }) catch _ {}  // The caller has had its error, and mustn't get another for how this ends.
}

// The listener calls this when it ends a connection itself. A line that's too long never gets here.
pub fn send_goodbye(socket: net.Conn, reason: listener.EndReason) {
  refusal = match reason {
    :full => Refusal(:busy, "try again later")
    :idle => Refusal(:timeout, "waited too long for input")
    :draining => Refusal(:shutting_down, "try again later")
    :too_long | :stopped(_) | :closed | :aborted => return
  }

  _ = Net.write(socket, reply.error(refusal))
}
