// Holds a document that can't be laid out until all of it has arrived.
import tasks
import ./document { Document, PageSize, Paginator, WidestLine }
import ./line { width_of_line }
import ./refusal { Refusal }

pub type Draft {
  // Each line ends in a newline. There can be millions, which in a list would take far more memory.
  text: List<u8> = [],
  byte_count: Size = 0,
  line_count: Size = 0,
  pub readonly widest: WidestLine = WidestLine { number: 1, columns: 0 },
}
  claim @text.parts('\n') == @lines() + [[]] and @line_count == @lines().size
  claim @text.is_empty() or @text.last() == '\n'
  claim is_widest_of(@widest, @lines())

pub spec fn Draft.lines(self) -> [List<u8>] { lines_in(@text) }

spec fn lines_in(text: [u8]) -> [List<u8>] {
  parts = text.parts('\n')
  parts[..parts.size - 1]
}

pub spec fn is_widest_of(widest: WidestLine, lines: [List<u8>]) -> Bool {
  widest.columns == document.greatest_width(lines)
    and (lines.is_empty()
      or lines.get(widest.number - 1) is some(line) and width_of_line(line) == widest.columns)
    and (widest.columns > 0 or widest.number == 1)
    and every at in 0..min(widest.number - 1, lines.size) {
      width_of_line(lines[at]) < widest.columns
    }
}

pub fn Draft.new() -> Draft {
  claim result.lines() == []

  Draft {}
}

// Adds a line of the document, which comes without its line ending.
pub fn Draft.add_line(edit self, bytes: [u8]) fails Refusal {
  claim if succeeds { @lines() == (old self).lines() + [bytes] }

  columns = document.accept_line(edit @byte_count, bytes).width
  @line_count += 1
  if columns > @widest.columns { @widest = WidestLine { number: @line_count, columns } }
  proof ends_another_line(@text, bytes)
  @text.extend(bytes)
  @text.push('\n')
}

pub fn Draft.lay_out(self, page_size: PageSize) -> Document fails Refusal {
  claim if succeeds { document.is_layout_of(result, @lines(), page_size) }
  claim if succeeds { document.all_rows(result.pages) == document.rows_wrapped() }
  claim if fails Refusal(refusal) { refusal.code is not :too_wide }

  var paginator = Paginator(page_size), rest = @text[..]
  spec var done: [List<u8>] = []
  while rest.find('\n') is some(end) {
    invariant done + rest.parts('\n') == @text.parts('\n')
    invariant paginator.page_size == page_size and paginator.holds(done)
    invariant paginator.rows() == document.rows_wrapped()

    // Nothing here waits, so the other callers need to be given a turn.
    if not tasks.yield_now() { fail Refusal(:shutting_down, "try again later") }
    spec before = paginator
    paginator.add_line(rest[..end])
    proof document.holds_one_more(before, paginator, done, rest[..end])
    prove rest == rest[..end] + ['\n'] + rest[end + 1..]
    proof parts_join(rest[..end], '\n', rest[end + 1..])
    spec done += [rest[..end]]
    rest = rest[end + 1..]
  }

  paginator.finish()
}

proof fn ends_another_line(text: [u8], line: [u8]) {
  require text.is_empty() or text.last() == '\n', not line.has('\n')
  claim (text + line + ['\n']).parts('\n') == lines_in(text) + [line, []]
}
