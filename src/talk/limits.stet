// What one connection may take, in bytes, time and memory.
import tasks
import server/listener
import ../document

pub const max_line_bytes = 64 << 10

// What a caller may send beyond a reply that it hasn't read. That's room for any one job.
pub const max_sent_ahead = 12 << 20

const max_silence = 1m
pub const max_sending_time = 5m

// A caller may take its time over sending the next job, and then over starting to read.
pub const max_unread_time = max_sending_time + max_silence

// A job's text can be in three places, each about as large as the document: the draft that waits to
// be laid out, the pages, and the reply for a sheet, which may have all of them.
const job_memory = 3 * document.max_bytes

// What the listener sets aside for each caller, which is 36 MiB. The 72 MiB that a server needs is
// twice this, and test/memory.py checks that it's enough.
const usual_memory = job_memory + max_sent_ahead

// A connection is ended if it takes more than this, so it allows for buffers that are growing. A
// job's may have twice the room that they use, and the listener's up to three times what was sent
// ahead.
const peak_memory = 2 * job_memory + 3 * max_sent_ahead

pub const options: listener.Options = listener.Options {
  shutdown_timeout: 4s,
  files_per_connection: 0,
  idle_timeout: max_silence,
  request_read_timeout: max_sending_time,
  write_timeout: max_unread_time,
  memory_per_connection: usual_memory,
  limits: tasks.Limits { cpu: :per_slice(10s), memory: peak_memory },
}
