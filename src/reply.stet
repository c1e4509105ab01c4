// The text of the replies. The last line of a reply, and no other, starts with OK or ERROR.
import ./document { Overflow }
import ./job { Job }
import ./printer { Choice, Printer, Settings }
import ./refusal { Refusal }
import ./sheets { Sheet, Slot }
import ./ticket { Dropped }

pub const bye = "OK bye\n"

pub fn error(refusal: Refusal) -> Text { "ERROR {refusal.code.name} {refusal.message}\n" }

pub fn printers() -> Text {
  Printer.all.map(printer => printer_line(printer)).join("") + "OK\n"
}

fn printer_line(printer: Printer) -> Text {
  abilities = printer.abilities()
  papers = distinct(abilities, settings => settings.paper)
  sides = distinct(abilities, settings => settings.sides)
  staple = distinct(abilities, settings => settings.staple)
  punch = distinct(abilities, settings => settings.punch)
  orientations = distinct(abilities, settings => settings.orientation)
  pitches = distinct(abilities, settings => settings.pitch.columns_per_inch)
  "PRINTER {printer.name} paper={papers} sides={sides} staple={staple} punch={punch}"
    + " orientation={orientations} pitch={pitches}\n"
}

// Lists the values that one option has in these settings, once each.
fn distinct<T: Equal + Plain + Shown>(abilities: [Settings], option: fn(Settings) -> T) -> Text {
  var seen = List<T>()
  for settings in abilities { seen.push_unique(option(settings)) }
  seen.map(value => "{value}").join(",")
}

pub fn quote(job: Job) -> Text {
  claim result.bytes
    == settings_line(job.agreement.settings)
      + job.agreement.dropped.flat_map(dropped => dropped_line(dropped))
      + wrapped_line(job)
      + "PAGES {job.selected.size} OF {job.pages.size}\n".bytes
      + "OK quote sheets={job.sheets.size * job.copies}\n".bytes

  settings = job.agreement.settings
  var text = "SETTINGS paper={settings.paper.name} sides={settings.sides.name}"
  text.add(" staple={settings.staple.name} punch={settings.punch.name}")
  text.add(" orientation={settings.orientation.name} pitch={settings.pitch.columns_per_inch}\n")
  for dropped in job.agreement.dropped {
    text.add("DROPPED {dropped.choice} {dropped.reason.name}\n")
  }

  Overflow { line_count, widest } = job.overflow
  if line_count > 0 {
    text.add(
      "WRAPPED {line_count} WIDEST {widest} COLUMNS {document.page_size(settings).columns}\n"
    )
  }

  text.add("PAGES {job.selected.size} OF {job.pages.size}\n")
  text.add("OK quote sheets={job.sheet_count()}\n")
  text
}

// Each setting is spelled as the choice that a caller would send to ask for it.
spec fn settings_line(settings: Settings) -> [u8] {
  Settings { paper, sides, staple, punch, orientation, pitch } = settings
  "SETTINGS {Choice.paper(paper)} {Choice.sides(sides)} {Choice.staple(staple)} {Choice.punch(punch)}".bytes
    + " {Choice.orientation(orientation)} {Choice.pitch(pitch)}\n".bytes
}

spec fn dropped_line(dropped: Dropped) -> [u8] {
  "DROPPED {dropped.choice} {dropped.reason.name}\n".bytes
}

spec fn wrapped_line(job: Job) -> [u8] {
  if job.overflow.line_count == 0 { return [] }
  columns = document.page_size(job.agreement.settings).columns
  "WRAPPED {job.overflow.line_count} WIDEST {job.overflow.widest} COLUMNS {columns}\n".bytes
}

// `number` counts the sheets of the whole job, from 1.
pub fn layout(number: Int, copy_number: Int, sheet: Sheet, job: Job) -> Text {
  claim result.bytes == "SHEET {number} COPY {copy_number}\n".bytes + sheet_lines(sheet, job)

  var text = "SHEET {number} COPY {copy_number}\n"
  match sheet {
    :one_sided(front) => add_slot(edit text, "FRONT", front, job)
    :two_sided(front, back) => {
      add_slot(edit text, "FRONT", front, job)
      add_slot(edit text, "BACK", back, job)
    }
    :folded(front, back) => {
      add_slot(edit text, "FRONT LEFT", front.left, job)
      add_slot(edit text, "FRONT RIGHT", front.right, job)
      add_slot(edit text, "BACK LEFT", back.left, job)
      add_slot(edit text, "BACK RIGHT", back.right, job)
    }
  }

  text
}

// Each row starts with a bar, so that a document's text can't pass for a line of the protocol.
fn add_slot(edit text: Text, place: Str, slot: Slot, job: Job) {
  claim text.bytes == (old text).bytes + slot_lines(place, slot, job)

  :page(number) = slot else return text.add("{place} BLANK\n")
  text.add("{place} PAGE {number}\n")
  add_heading(edit text, number, job)
  for row in job.pages[number - 1].split_inclusive('\n') {
    text.push('|')
    text.add(row)
  }
}

fn add_heading(edit text: Text, number: Size, job: Job) {
  claim text.bytes == (old text).bytes + heading_lines(number, job)

  heading = job.heading else return
  columns = document.page_size(job.agreement.settings).columns
  for row in heading.rows(columns, number, job.pages.size) { text.add("|{Text.from_chars(row)}\n") }
}

spec fn sheet_lines(sheet: Sheet, job: Job) -> [u8] {
  match sheet {
    :one_sided(front) => slot_lines("FRONT", front, job)
    :two_sided(front, back) => slot_lines("FRONT", front, job) + slot_lines("BACK", back, job)
    :folded(front, back) => slot_lines("FRONT LEFT", front.left, job)
      + slot_lines("FRONT RIGHT", front.right, job)
      + slot_lines("BACK LEFT", back.left, job)
      + slot_lines("BACK RIGHT", back.right, job)
  }
}

// A page's number is followed by its heading, if the job has one, and all of that page's rows.
spec fn slot_lines(place: Str, slot: Slot, job: Job) -> [u8] {
  :page(number) = slot else return "{place} BLANK\n".bytes
  page = job.pages.get(number - 1) else return []
  "{place} PAGE {number}\n".bytes
    + heading_lines(number, job)
    + page.split_inclusive('\n').flat_map(row => "|{row}".bytes)
}

// The heading has the same number as the layout, and the same count of pages as the quote.
spec fn heading_lines(number: Size, job: Job) -> [u8] {
  heading = job.heading else return []
  columns = document.page_size(job.agreement.settings).columns
  heading.rows(columns, number, job.pages.size).flat_map(row => "|{Text.from_chars(row)}\n".bytes)
}
