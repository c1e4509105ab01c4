// Arranges pages on the sheets of one copy.
import ./printer { Sides }
import ./ranges { PageNumber }

pub type Slot = page(PageNumber) | blank

// Two pages side by side, as you see them when you look at that side of the open sheet.
pub data Spread { left: Slot, right: Slot }

pub type Sheet =
  | one_sided(front: Slot)
  | two_sided(front: Slot, back: Slot)
  | folded(front: Spread, back: Spread)

table pages_per_sheet(sides: Sides) -> Int {
  :one     => 1
  :two     => 2
  :booklet => 4
}

// A booklet's sheets go from the outermost to the innermost, each with its front on the outside.
pub fn arrange(pages: [PageNumber], sides: Sides) -> List<Sheet> {
  // A reader sees just these pages, in order, and then too few blanks to fill a sheet.
  claim reads_as(result, pages)
  claim pages.size <= reading_order(result).size < pages.size + pages_per_sheet(sides)
  claim every sheet in result { sides_of(sheet) == sides }
  claim result.size == fewest_sheets(pages.size, sides)

  count = pages.size.ceil_div(pages_per_sheet(sides))
  sheets = List.filled_by(count, at => sheet_at(pages, sides, at, count))
  proof reads_in_order(sheets, pages, sides, 0)
  sheets
}

fn sheet_at(pages: [PageNumber], sides: Sides, at: Size, count: Size) -> Sheet {
  match sides {
    :one => :one_sided(slot(pages, at))
    :two => :two_sided(slot(pages, 2 * at), slot(pages, 2 * at + 1))
    :booklet => {
      first = 2 * at
      last = 4 * count - 1 - first
      :folded(
        Spread { left: slot(pages, last), right: slot(pages, first) },
        Spread { left: slot(pages, first + 1), right: slot(pages, last - 1) },
      )
    }
  }
}

fn slot(pages: [PageNumber], at: Int) -> Slot {
  if pages.get(at) is some(page) { :page(page) } else { :blank }
}

// What a reader sees on turning through the sheets. A folded sheet wraps around those after it.
pub spec fn reading_order(sheets: [Sheet]) -> [Slot] {
  first = sheets.first() else return []
  rest = reading_order(sheets[1..])
  match first {
    :one_sided(front) => [front] + rest
    :two_sided(front, back) => [front, back] + rest
    :folded(front, back) => [front.right, back.left] + rest + [back.right, front.left]
  }
}

pub spec fn reads_as(sheets: [Sheet], pages: [PageNumber]) -> Bool {
  seen = reading_order(sheets)
  seen.size >= pages.size and every at in 0..seen.size {
    if at < pages.size { seen[at] == :page(pages[at]) } else { seen[at] == :blank }
  }
}

pub spec fn fewest_sheets(page_count: Int, sides: Sides) -> Int {
  match sides {
    :one => page_count
    :two => (page_count + 1) / 2
    :booklet => (page_count + 3) / 4
  }
}

pub spec fn sides_of(sheet: Sheet) -> Sides {
  match sheet {
    :one_sided(_) => :one
    :two_sided(_, _) => :two
    :folded(_, _) => :booklet
  }
}

// The sheets from `from` on hold an unbroken run of slots.
proof fn reads_in_order(sheets: [Sheet], pages: [PageNumber], sides: Sides, from: Size) {
  require from <= sheets.size <= 1 << 48, pages.size <= 1 << 48
  require every at in 0..sheets.size { sheets[at] == sheet_at(pages, sides, at, sheets.size) }
  claim reading_order(sheets[from..]).size == (sheets.size - from) * pages_per_sheet(sides)
  claim every at in 0..reading_order(sheets[from..]).size {
    reading_order(sheets[from..])[at]
      == slot(pages, (if sides is :one { from } else { 2 * from }) + at)
  }

  decreases sheets.size - from

  if from < sheets.size { reads_in_order(sheets, pages, sides, from + 1) }
}
