// Reads a job's document, and chooses when to lay it out.
import server/listener
import ../document { Document, PageSize, Paginator }
import ../draft { Draft }
import ../heading { Heading }
import ../line { unwrapped }
import ../printer { Settings }
import ../refusal { Refusal }
import ../room { fits_under }
import ../ticket { Agreement, Ticket }
import ./wire { has_whole_document, lines_received, read_document_line }

// A job's settings, and its document as it's laid out for them.
pub data Settled { agreement: Agreement, laid_out: Document }

// Settles the job's settings, and lays its document out for them. FIT has to wait for the whole
// document, and so does a heading whose height depends on the number of pages. Any other job is
// refused as soon as it has too many pages.
pub fn read_document(
  edit connection: listener.Connection,
  ticket: Ticket,
  must_fit: Bool,
  heading: Heading?,
) -> Settled {
  claim if succeeds { has_whole_document() }
  claim if succeeds {
    fits_under(result.laid_out.pages, heading, document.page_size(result.agreement.settings))
  }

  // The pages come from one of these, and each claims to keep every row that it wraps.
  claim if succeeds {
    (any read_pages returned made { made == result.laid_out })
      or any Draft.lay_out returned made { made == result.laid_out }
  }

  claim if succeeds {
    document.is_layout_of(
      result.laid_out,
      lines_received(),
      document.page_size(result.agreement.settings),
    )
  }

  // This repeats part of the claim above, in the form that take_job's proof is quickest with.
  claim if succeeds {
    every page in result.laid_out.pages {
      document.fits(page, document.page_size(result.agreement.settings))
    }
  }

  claim if succeeds {
    every choice in ticket.preferred {
      result.agreement.settings.meets(choice)
        != result.agreement.dropped.map(dropped => dropped.choice).has(choice)
    }
  }

  claim if succeeds {
    if must_fit {
      ticket.is_best_fit(result.agreement, document.greatest_width(lines_received()))
    } else {
      result.agreement == ticket.negotiate()
    }
  }

  // With FIT, no line is wrapped.
  claim if succeeds and must_fit {
    document.all_rows(result.laid_out.pages) == lines_received().flat_map(line => unwrapped(line))
      and result.laid_out.overflow.line_count == 0
  }

  // A job is only too wide if it has FIT, and nothing that it may use could hold its lines.
  claim if fails Refusal(refusal) and refusal.code is :too_wide {
    must_fit and has_whole_document() and every settings: Settings {
      not ticket.could_hold(settings, document.greatest_width(lines_received()))
    }
  }

  if must_fit {
    held = read_draft(edit connection)
    agreement = ticket.fit(held.widest)
    laid_out = room.lay_out(held, heading, document.page_size(agreement.settings))
    return Settled { agreement, laid_out }
  }

  agreement = ticket.negotiate()
  size = document.page_size(agreement.settings)
  laid_out = match room.known_in_advance(heading, size) {
    some(known) => read_pages(edit connection, known)
    none => room.lay_out(read_draft(edit connection), heading, size)
  }

  Settled { agreement, laid_out }
}

fn read_draft(edit connection: listener.Connection) -> Draft {
  claim if succeeds { has_whole_document() and result.lines() == lines_received() }
  claim if fails Refusal(refusal) { refusal.code is not :too_wide }

  var held = Draft()
  loop {
    invariant held.lines() == lines_received()

    line = read_document_line(edit connection) else return held
    held.add_line(line)
  }
}

fn read_pages(edit connection: listener.Connection, page_size: PageSize) -> Document {
  claim if succeeds {
    has_whole_document() and document.is_layout_of(result, lines_received(), page_size)
  }

  claim if succeeds { document.all_rows(result.pages) == document.rows_wrapped() }
  claim if fails Refusal(refusal) { refusal.code is not :too_wide }

  var paginator = Paginator(page_size)
  loop {
    invariant paginator.page_size == page_size and paginator.holds(lines_received())
    invariant paginator.rows() == document.rows_wrapped()

    spec earlier = lines_received()
    spec before = paginator
    line = read_document_line(edit connection) else return paginator.finish()
    prove lines_received() == earlier + [line]
    paginator.add_line(line)
    proof document.holds_one_more(before, paginator, earlier, line)
  }
}
