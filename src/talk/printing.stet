// Sends a confirmed job's sheets.
import tasks
import server/listener
import ../job { Job }
import ../reply
import ../sheets { Sheet }
import ./wire { send }

// Sends the copies one after another. Only one sheet's text is held at a time.
pub fn print(edit connection: listener.Connection, confirmed: Job) {
  claim if succeeds {
    send_sheet.calls.size == confirmed.sheet_count() and send_sheet never failed
  }

  claim before send_sheet(_, number, copy_number, sheet, job) {
    number == send_sheet.calls.size + 1
      and 1 <= copy_number <= confirmed.copies
      and confirmed.sheets.get(number - 1 - (copy_number - 1) * confirmed.sheets.size) == sheet
      and job == confirmed
  }

  // Nothing else is sent but the closing line, which counts the sheets that really went.
  claim if succeeds {
    listener.Connection.send_while_reading.calls.size == send_sheet.calls.size + 1
      and last listener.Connection.send_while_reading(_, bytes) returned _
      and bytes == "OK printed sheets={send_sheet.calls.size}\n".bytes
  }

  per_copy = confirmed.sheets.size
  for at in 0..confirmed.sheet_count() {
    send_sheet(
      edit connection,
      at + 1,
      at / per_copy + 1,
      confirmed.sheets[at % per_copy],
      confirmed,
    )
  }

  send(edit connection, "OK printed sheets={confirmed.sheet_count()}\n")
}

fn send_sheet(
  edit connection: listener.Connection,
  number: Int,
  copy_number: Int,
  sheet: Sheet,
  job: Job,
) {
  // This sheet's layout is sent once, and nothing else is.
  claim if succeeds {
    listener.Connection.send_while_reading.calls.size == 1
      and listener.Connection.send_while_reading never failed
  }

  claim before listener.Connection.send_while_reading(_, bytes) {
    last reply.layout(number, copy_number, sheet, job) returned text and bytes == text.bytes
  }

  // Sending never waits for a caller that reads quickly, so the others need to be given a turn.
  if not tasks.yield_now() { fail listener.EndReason.aborted }
  send(edit connection, reply.layout(number, copy_number, sheet, job))
}
