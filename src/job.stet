// A job that's ready to quote and to print.
import ./document { Document, Overflow, Page }
import ./heading { Heading }
import ./ranges { PageNumber, Range }
import ./refusal { Refusal }
import ./sheets { Sheet }
import ./ticket { Agreement }

pub const max_copies = 999

pub type Copies = Int where 1 <= it <= max_copies

pub type Job {
  pub readonly agreement: Agreement,
  pub readonly pages: List<Page>,  // the whole document
  pub readonly heading: Heading?,  // goes above each page's rows
  pub readonly overflow: Overflow,
  pub readonly selected: List<PageNumber>,
  pub readonly sheets: List<Sheet>,  // of one copy
  pub readonly copies: Copies,
}
  claim sheets.reads_as(@sheets, @selected)
  claim every page in @selected { page <= @pages.size }

  // The sheets are of the kind that was agreed, and none of them is wasted.
  claim every sheet in @sheets { sheets.sides_of(sheet) == @agreement.settings.sides }
  claim @sheets.size == sheets.fewest_sheets(@selected.size, @agreement.settings.sides)

pub fn Job.new(
  take agreement: Agreement,
  take laid_out: Document,
  take heading: Heading?,
  wanted: [Range],
  copies: Copies,
) -> Job fails Refusal {
  claim fails == ranges.select(wanted, (old laid_out).pages.size).is_empty()
  claim if succeeds {
    result.pages == (old laid_out).pages
      and result.overflow == (old laid_out).overflow
      and result.heading == old heading
      and result.copies == copies
      and result.agreement == old agreement
      and result.selected == ranges.select(wanted, (old laid_out).pages.size)
  }

  Document { pages, overflow } = take laid_out
  selected = ranges.select(wanted, pages.size)
  if selected.is_empty() {
    fail Refusal(:no_pages, "nothing is selected from {pages.size.with_noun("page", "pages")}")
  }

  arranged = sheets.arrange(selected, agreement.settings.sides)
  Job { agreement, pages, heading, overflow, selected, sheets: arranged, copies }
}

// The number of sheets in all the copies.
pub fn Job.sheet_count(self) -> Int {
  claim result == @copies * sheets.fewest_sheets(@selected.size, @agreement.settings.sides)

  @sheets.size * @copies
}
