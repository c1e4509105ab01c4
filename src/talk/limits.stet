// What one connection may take, in bytes, time and memory.
import tasks
import server/listener
import ../document

pub const max_line_bytes = 64 << 10

// What a caller may send beyond a reply that it hasn't read. That's room for any one job.
pub const max_sent_ahead = 12 << 20

const max_silence = 1m
pub const max_sending_time = 5m

// A caller may take its time over sending the next job, and then over starting to read.
pub const max_unread_time = max_sending_time + max_silence

pub const options: listener.Options = listener.Options {
  shutdown_timeout: 4s,
  files_per_connection: 0,
  idle_timeout: max_silence,
  request_read_timeout: max_sending_time,
  write_timeout: max_unread_time,
  memory_per_connection: 3 * document.max_bytes + max_sent_ahead,
  limits: tasks.Limits {
    cpu: :per_slice(10s),
    memory: 6 * document.max_bytes + 3 * max_sent_ahead,
  },
}
