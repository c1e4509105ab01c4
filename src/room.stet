// Decides how much of each page a heading leaves for the document.
//
// A longer page number can cost the heading a row, if it no longer fits beside the text. So the
// room can depend on the number of pages, which depends on the room. There are only two answers:
// the room that a document of one page has, and a row less.
import ./document { Document, Page, PageSize, max_pages }
import ./draft { Draft }
import ./heading { Heading, height, height_grows }
import ./refusal { Refusal }
import ./wrap { Columns }

// Returns the room, or none if it takes the number of pages to tell.
pub fn known_in_advance(heading: Heading?, size: PageSize) -> PageSize? fails Refusal {
  // No document's heading is too tall for it.
  claim if succeeds and result is some(room) {
    room.columns == size.columns and every page_count in 0..=max_pages {
      if height(heading, size.columns, page_count) returns rows { room.rows + rows <= size.rows }
    }
  }

  room = room_under(heading, size, 1)
  if costs_a_row(heading, size.columns, max_pages) { return none }
  prove every page_count in 0..=max_pages {
    if height(heading, size.columns, page_count) returns rows { room.rows + rows <= size.rows }
  } by {
    height_grows(heading, size.columns, page_count, max_pages)
  }

  room
}

// Lays the draft out in the larger room, and again if its pages then cost the heading a row. That
// only makes more pages, so the heading goes on needing the row.
pub fn lay_out(held: Draft, heading: Heading?, size: PageSize) -> Document fails Refusal {
  claim if succeeds {
    document.is_layout_of(result, held.lines(), size) and fits_under(result.pages, heading, size)
  }

  claim if succeeds {
    any Draft.lay_out returned made { made == result }
  }

  claim if fails Refusal(refusal) { refusal.code is not :too_wide }

  laid_out = held.lay_out(room_under(heading, size, 1))
  if not costs_a_row(heading, size.columns, laid_out.pages.size) { return laid_out }

  drop(laid_out)
  again = held.lay_out(room_under(heading, size, max_pages))
  proof height_grows(heading, size.columns, again.pages.size, max_pages)
  again
}

fn costs_a_row(heading: Heading?, columns: Columns, page_count: Size) -> Bool {
  height(heading, columns, page_count) > height(heading, columns, 1)
}

// The part of a page that's left for the document's rows.
fn room_under(heading: Heading?, size: PageSize, page_count: Size) -> PageSize fails Refusal {
  claim fails == (height(heading, size.columns, page_count) >= size.rows)
  claim if succeeds {
    result.columns == size.columns
      and result.rows + height(heading, size.columns, page_count) == size.rows
  }

  rows = size.rows - height(heading, size.columns, page_count)
  if rows < 1 {
    fail Refusal(:too_large, "the heading leaves no room on the page")
  }

  PageSize { columns: size.columns, rows }
}

// Whether each of a document's pages stays inside the margins with the heading above it.
pub spec fn fits_under(pages: [Page], heading: Heading?, size: PageSize) -> Bool {
  every page in pages {
    document.rows_of(page).size + height(heading, size.columns, pages.size) <= size.rows
  }
}
