// Holds a document whose settings can't be chosen until all of it has arrived.
import tasks
import ./document { Document, PageSize, Paginator, WidestLine }
import ./refusal { Refusal }
import ./wrap

pub type Draft {
  // Each line ends in a newline. There can be millions, which in a list would take far more memory.
  text: List<u8> = [],
  size: Size = 0,
  line_count: Size = 0,
  pub readonly widest: WidestLine = WidestLine { number: 1, columns: 0 },
}

pub fn Draft.new() -> Draft { Draft {} }

// Adds a line of the document, which comes without its line ending.
pub fn Draft.add_line(edit self, bytes: [u8]) fails Refusal {
  text = document.accept_line(edit @size, bytes)
  var columns = 0
  for part in text.split(document.form_feed) {
    columns = max(columns, wrap.columns_needed(wrap.expand_tabs(part)))
  }

  @line_count += 1
  if columns > @widest.columns { @widest = WidestLine { number: @line_count, columns } }
  @text.extend(bytes)
  @text.push('\n')
}

pub fn Draft.lay_out(self, page_size: PageSize) -> Document fails Refusal {
  var paginator = Paginator(page_size), rest = @text[..]
  while rest.find('\n') is some(end) {
    // Nothing here waits, so the other callers need to be given a turn.
    if not tasks.yield_now() { fail Refusal(:shutting_down, "try again later") }
    paginator.add_line(rest[..end])
    rest = rest[end + 1..]
  }

  paginator.finish()
}
