# Print Job Intake

This is a print server for office scripts that send text reports to printers with differing abilities.
A script connects over TCP, picks a printer, says which options it requires or prefers, and sends its
document. The server wraps and paginates the text, works out which pages land on each side of each
sheet, and quotes the number of sheets. Once the script confirms, it gets the layout of each sheet.
The printers are simulated, so those layouts are the only output, and nothing is saved.

This page shows how to [print a first job](#print-a-first-job), describes [the protocol](#the-protocol),
and says [what's proved](#whats-proved) and [what's only tested](#whats-only-tested).
[NOTES.md](NOTES.md) has the finer rules, and [AGENTS.md](AGENTS.md) has a map of the code.

## Print a first job

Build the server and start it in a terminal of its own. It stays running there until you press Ctrl-C.

    stet build
    tmp/main --listen 127.0.0.1:9100

Once it says that it's listening, run this from bash in a second terminal. It prints three pages as a
booklet, and each `\f` is a form feed, which ends a page.

    exec 3<>/dev/tcp/127.0.0.1/9100
    printf 'PRINTER office\nREQUIRE sides=booklet\nPREFER staple=yes\n' >&3
    printf 'DATA\nCover\fSales\fCosts\n.\nCONFIRM\nQUIT\n' >&3
    cat <&3

The replies are:

    OK
    OK
    OK
    OK send the document, and then a line with only a dot
    SETTINGS paper=a4 sides=booklet staple=no punch=no orientation=portrait pitch=12
    DROPPED staple=yes conflict
    PAGES 3 OF 3
    OK quote sheets=1
    SHEET 1 COPY 1
    FRONT LEFT BLANK
    FRONT RIGHT PAGE 1
    |Cover
    BACK LEFT PAGE 2
    |Sales
    BACK RIGHT PAGE 3
    |Costs
    OK printed sheets=1
    OK bye

The printer can't staple a booklet, so the quote says that the preference was dropped. The three pages
fit on one folded sheet, and each row of their text comes after a `|`.

There's no sign-in, so listen only on a network that you trust. The server needs 72 MiB of memory,
which holds any one job that the limits allow. With less, whether from the machine or from
`STET_MEMORY`, it says so on standard error and exits with 1. It also exits with 1 if it can't listen
on the address, and with 2 if `--listen` is missing.

## The protocol

### Commands

Lines end in LF or CR LF, and commands ignore case. A reply's last line starts with `OK`, or is
`ERROR code message`. **An error closes the connection**, so a script that sends ahead can't print
without a line that was refused. Otherwise a connection can run one job after another.

| When | Command | What it does |
|-|-|-|
| Between jobs | `PRINTERS` | Lists the printers and their options. |
| | `PRINTER name` | Starts a job. |
| | `QUIT` | Closes the connection. |
| In a job | `REQUIRE option=value` | Is refused at once if the printer can't do it along with the earlier requirements. |
| | `PREFER option=value` | Is granted if it fits with the requirements and the earlier preferences that were granted. |
| | `PAGES 1-3,7,10-` | Selects pages of the wrapped document, which print in their own order and once each. The default is all of them. |
| | `COPIES n` | Asks for 1 to 999 collated copies. |
| | `FIT` | Has the settings chosen so that no line is wrapped, as [described below](#fitting-wide-lines-with-fit). |
| | `HEADING text` | Starts each page with the text and the page's number, as [described below](#headings). |
| | `DATA` | Is followed by the document and a line with only `.`, and replies with the quote. Double the dot that starts any other line. |
| | `CANCEL` | Ends the job. |
| After the quote | `CONFIRM` or `CANCEL` | Sends the sheets, or doesn't, and ends the job. |

A job may have any number of options, and a later `PAGES` or `COPIES` replaces an earlier one.

### Printers and their options

The first value of each option is its default.

| Printer | `paper` | `sides` | `staple` | `punch` | `orientation` | `pitch` | A booklet can't be |
|-|-|-|-|-|-|-|-|
| `desk` | a4, letter | one | no | no | portrait, landscape | 12, 15 | |
| `office` | a4, a5, letter, legal | one, two, booklet | no, yes | no | portrait, landscape | 12, 15, 20 | landscape, stapled, or on a5 |
| `press` | a4, a3, letter, tabloid | one, two, booklet | no, yes | no, yes | portrait, landscape | 12, 15, 20 | landscape or punched |

A preference is `DROPPED` as `unsupported` if the printer never offers it, or else as a `conflict`.

### The document and its limits

The document is UTF-8, with no control characters but tabs and form feeds. It may have 8 MiB and
10,000 pages, and a line may have 64 KiB as it's sent. Toward the 8 MiB a tab counts as 8 bytes,
padding counts though it's dropped, and a heading doesn't count.

### Page sizes

Text is set inside half-inch margins. A pitch of 12, 15 or 20 is that many columns to the inch, with
6, 8 or 10 rows. So at pitch 12 an A4 page has 87 columns and 64 rows, or 58 and 43 in a booklet.
Landscape swaps the page's width and height, which gives 128 and 43.

### Padding and wide lines

Padding is any mix of spaces, tabs and ideographic spaces (U+3000) at the end of a line or before a
form feed, and it's dropped. Anywhere else an ideographic space is kept, takes two columns, and isn't
a place to break.

A line's width is its columns, with tabs expanded and padding dropped. Form feeds divide a line into
pieces, and it's then as wide as its widest piece.

A line that's wider than the page is wrapped, and the quote then has a line such as
`WRAPPED 300 WIDEST 132 COLUMNS 87` just before `PAGES`. That's how many lines are too wide, the
greatest width, and the page's columns. A line with form feeds counts once, and the whole document
counts, whatever `PAGES` selects.

### Fitting wide lines with `FIT`

With `FIT`, which holds for that job alone, the settings are chosen once the document has arrived:

1. The *allowed* settings are those of the printer that meet every requirement, and whose paper is a4
   or one that the job required or preferred.
2. Of those, the server keeps the ones whose page is wide enough for the widest line.
3. It grants the preferences in order among those. So `FIT` outranks a preference, and never a
   requirement.
4. Of what's left, it takes the lowest pitch, then portrait before landscape, then the defaults.

A preference is dropped as `too_narrow` if some allowed settings meet it, but none of them is wide
enough. If no allowed settings are wide enough at all, the reply to the closing dot names the first of
the widest lines and the widest allowed page, as in
`ERROR too_wide line 2 needs 214 columns, and at most 213 fit`. Page numbers, `PAGES`, the limit on
pages and the sheet count all go by the settings that were chosen.

`FIT` goes by width alone. It may choose a page with fewer rows, which can split a report's own pages
or take the job over 10,000 of them.

### Headings

With `HEADING`, which holds for that job alone, each page starts with the text at the left and a
number such as `Page 3 of 12` that ends in the last column. An empty row follows, so the page holds
two fewer of the document's rows. The numbers go by the whole document, and the blanks that fill out
a sheet stay blank. The text is the rest of the line, without the spaces before it or the spaces and
ideographic spaces after it. It can't have a tab, a form feed or anything that a document can't. A
later heading replaces an earlier one. One that's too long for its row takes more rows, and is refused
as `too_large` if it leaves none.

### Sheets

A booklet's sheets come outermost first, and fold with `FRONT` on the outside. A job is complete
only when `OK printed` arrives.

### Sending ahead

A caller may send 12 MiB beyond a reply that it hasn't read, which is room for one more job with any
document and 900 KiB of options. A script with more than that has to read as it sends, or use a
connection for each job.

If a job that was sent ahead is refused, the caller gets every earlier reply and then the `ERROR`. That
holds while it stays within the 12 MiB, finishes sending within five minutes, and is never silent for a
minute. What follows the refused line is discarded. A caller that's reading gets the `ERROR` and the
end of the replies at once.

### Time limits

A document may take five minutes to arrive. Replies may wait unread for six minutes: five to send the
next job, and one to start reading. After that the caller is cut off.

A caller is also cut off if it's silent for a minute while the server waits for its input. That minute
starts once the last reply is handed to the network, so it can run out while a slow reader is still
working through its sheets. Its next job then gets `ERROR timeout`.

### Errors

The error codes are `bad_command`, `bad_value`, `out_of_order`, `unsupported`, `conflict`,
`bad_text`, `no_pages`, `too_large`, `too_wide`, `timeout`, `busy` and `shutting_down`.

## What's proved

`stet prove` shows that the rules below hold for every job.

The proofs start from the commands once they're parsed, and from the document's lines as they're
read. They end at the text that's handed to the connection, so **they don't show that a reply
arrives**, which is only tested. A caller that's cut off can lose sheets that were sent, with no
`ERROR`. Every width below goes by the server's own count of columns.

### Settings

- A requirement is refused exactly when the printer can't meet it along with the earlier ones, and
  the document is then never read. The job that's printed meets every `REQUIRE` that was sent for it.
- A preference is dropped exactly when the settings don't meet it, and it's called `unsupported`,
  `conflict` or `too_narrow` just as the protocol says. Granting it would have meant giving up a
  requirement or an earlier preference, or, with `FIT`, using too narrow a page or a paper other than
  a4 that the job didn't name.
- `FIT` chooses settings that meet every requirement and hold the widest line, on a4 or a paper that
  the job named. Of those that grant the same preferences, it takes the lowest pitch, and then portrait
  before landscape.
- A document is refused as too wide only with `FIT`, and only if no settings could hold it that meet
  every requirement, on a4 or a paper that the job named.

### Pages

- The pages have every character of the document but its padding, spaces, tabs, form feeds and line
  endings, once and in order.
- With `FIT`, or if no line is wider than the page, nothing is wrapped. Each line is one row, with tabs
  expanded and padding dropped. A line with form feeds has a row for each piece that isn't blank.
- Padding adds nothing to a line's width, either for `FIT` or for `WRAPPED`.
- A page has room for as many columns and rows as fit inside the margins, for the agreed paper, pitch,
  orientation and fold. Its text stays inside that room, heading and all.
- With `HEADING`, each page starts with all of the heading's text, apart from its spaces and padding.
  Then come the page's number as in the layout, the document's number of pages as in the quote, and an
  empty row. The numbers end in the last column. That they have room on their row is checked on every
  page.
- A heading that fits beside the last page's number shares the number's row, and keeps its spaces.
- The blanks that fill out a sheet have no rows, and a job without `HEADING` has only its document's.

### Pages on sheets

- The selected pages are exactly the document's pages that are in a range, once each and in order.
- Someone who turns through any copy sees the selected pages in order, and then too few blanks to fill
  a sheet. The sheets are one-sided, two-sided or folded, as was agreed.
- A sheet's layout has the number and all the rows of each page on it.

### Commands and replies

- No line is skipped, and no command runs after one that was refused. A job's last `PAGES`, `COPIES`
  and `HEADING` are the ones that count.
- The quote gives the agreed settings, each dropped preference with its reason, and the job's numbers
  of pages and sheets. It has a `WRAPPED` line exactly when a line is wider than the page, and that
  gives how many are, the greatest width and the page's columns.
- A job is printed only after its quote was sent and a `CONFIRM` was then read, and at most once.
  A canceled job is never printed.
- Once a job is confirmed, the server sends exactly the quoted number of sheets, and then `OK printed`
  with that number, unless the connection ends first.

## What's only tested

`stet test --scripts` checks the following on examples and generated input, and no proof covers them.

- Parsing commands and ranges is only tested, and so is how an option is spelled in a reply.
- The proofs take the papers' sizes, the pitches' columns and rows, and the printers' abilities as they
  are. Tests compare every entry with the standard sizes and with this page.
- Tests check which setting an option gets when nothing is asked for. Only `FIT`'s pitch and
  orientation are proved.
- Tests check where a line breaks and a page ends, and that a form feed ends one. In a document with a
  line that's too wide, they check which spaces and blank lines are kept.
- Tests check that padding changes nothing in the layout of a line or a heading that's wrapped.
- Tests check how many columns a character takes, and that one with several parts stays whole. They
  compare both with Stet's `unicode` library, which the server also gets each part's width from.
- Tests check where a long heading breaks and which of its spaces are kept, and that a heading costs a
  page no more rows than it has.
- Tests check which documents and headings are accepted. The proofs about text only cover those that
  are.
- The list of printers is only tested, and so are the errors' codes and text, including the numbers in
  `too_wide`. Tests also check that an error closes the connection, and that an `out_of_order` error
  lists just the commands that would have been taken.
- The limits, the timeouts, a full server, shutdown and the exit codes are only tested.
- Sending ahead is only tested. One test works out the longest job from the limits, and test/run.py
  sends it.
- Tests check that a job's sheets all arrive when another is sent ahead, good or refused. One tries
  every error that input can earn, at generated paces. test/ahead.py tries some on real sockets, and
  slow/minutes.py, which is run by hand, takes the time limits to their ends there.
- test/memory.py checks that a server has the memory for the jobs that it takes, by sending the heaviest
  that we know of to servers of several sizes.

src/model.tests is a slow, plain version of the server, written from this page and NOTES.md. Tests
compare the server with it on generated documents and jobs, and on every pair of choices for each
printer. test/run.py also sends the built server many random jobs at once, folds what comes back, and
compares it with its own wrapping and paging.

Indexes and arithmetic that aren't proved are checked at run time, where a failure ends only that
connection.
