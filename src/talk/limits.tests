import ../printer { Printer }

// README.md promises this much for a job's options.
const options_bytes = 900 << 10

// Beyond the document's size, each line may be sent with a CR and a doubled dot. A page has a line
// for each row at most, and one for a form feed.
test "the longest job can be sent ahead, whatever its settings" {
  printer = each(Printer.all)
  commands = "PRINTER {printer.name}\r\nDATA\r\n.\r\nCONFIRM\r\n"
  for settings in printer.abilities() {
    most_lines = document.max_pages * (document.page_size(settings).rows + 1)
    expect document.max_bytes + 2 * most_lines + commands.size + options_bytes <= max_sent_ahead
  }
}
