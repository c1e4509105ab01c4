import ../printer { Printer }

// Beyond the document's size, each line may be sent with a CR and a doubled dot. A page has a line
// for each row at most, and one for a form feed. What's left over is for the job's commands.
test "the longest job can be sent ahead, whatever its settings" {
  for settings in each(Printer.all).abilities() {
    most_lines = document.max_pages * (document.page_size(settings).rows + 1)
    expect document.max_bytes + 2 * most_lines + 14 * (max_line_bytes + 2) + 1000 <= max_sent_ahead
  }
}
