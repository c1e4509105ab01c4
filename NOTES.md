# Notes

## Open questions
None.

## Rules that must always hold
1. If the printer can't do something that I require, my job stops before I send the document.
2. I get every preference that the printer can fit in, unless `FIT` needs the room, and the quote
   names each one that I don't get.
3. Each page that I selected appears once in each copy, in reading order, even when it's folded.
4. I get exactly as many sheets as I was quoted.
5. Nothing is printed until I confirm.
6. None of my text is lost, reordered or pushed off the edge of a page.
7. With `FIT`, none of my lines is ever wrapped. My job is refused as too wide only if no settings
   could hold it that meet my requirements, on a4 or a paper that I required or preferred.
8. A job is printed with exactly the settings that were quoted, and they meet everything that I
   required.
9. The quote warns me exactly when one of my lines is wider than the page.
10. With a heading, every page shows its own number and the document's number of pages, just as the
    layout and the quote give them.
11. Any one job that the limits allow, with up to 900 KiB of options, can be sent ahead of replies
    that I haven't read.
12. If I send one job ahead within the limits, I get every sheet of the job before it, whether the
    later job is good or refused.
13. A server that starts has the memory for any one job that the limits allow.
14. Spaces, tabs or ideographic spaces after a line's text never change how it's laid out.

## Other rules
- The sheet layouts are written back to the caller, and nothing is saved.
- A page range doesn't set the order, so `5,1-3,2` prints 1, 2, 3 and 5.
- Pages past the last one are left out of a range, and the quote says how many are selected. A job
  that selects no page at all is refused.
- A preference that no printer knows, such as `color=yes`, `paper=b5` or `pitch=17`, ends the job with
  `bad_value`.
- There's no quota for a caller or an address. One machine can hold every connection, and many huge
  jobs at once make a new caller wait.
- A caller that's over 12 MiB ahead of its replies and doesn't read is cut off, even partway through
  a job.
- A caller that's refused for what it sent keeps its connection's place until it hangs up, is silent
  for a minute, or has gone on for five minutes or 12 MiB. What it sends meanwhile is discarded.
- After `QUIT`, a refused line or the end of a caller's input, the connection keeps its place for up
  to six minutes while earlier replies are undelivered. It's then closed, and they may be lost.
- A line that's too wide only by its indent still counts as `WRAPPED`, though it loses the indent and
  takes one row. A line with form feeds counts once, however many of its pieces are too wide.
- With `FIT`, bad text and the limits on bytes end the job as the document arrives. The pages are only
  counted once the settings are chosen, so a document that's too wide and too long is `too_wide`.
- A heading that's wider than the page wraps as a line does. The number goes on its last row, if that
  leaves a space before the last page's number. Otherwise it has the next row to itself, on every page.
  A heading affects neither `FIT` nor `WRAPPED`, so rules 7 and 9 are about the document's lines.
- A heading that leaves no row for the document ends the job with `too_large`, after `DATA`. It doesn't
  count toward the document's 8 MiB.
- If it takes the number of pages to tell whether the number fits beside a heading, then too many pages
  end the job at the closing dot, as with `FIT`.
- Tabs aren't dropped around a heading, so one just after `HEADING` or at the end is `bad_text`.
- A heading of only ideographic spaces is `bad_command`, as one of only spaces is.
- The padding that's dropped from a line still counts toward the limits on bytes.
- A job may have any number of options.
- A later `PAGES` or `COPIES` replaces an earlier one. Repeating a requirement or a preference changes
  nothing, and a second preference for the same option is a fallback, reported as dropped if unused.
- A line breaks at the last space that fits, and a word is split only if it's wider than the page.
  Spaces at a break or at the end of a line are dropped, as is an indent that its first word doesn't
  fit after. Other spaces are kept. A letter with its marks, a flag or a joined emoji is split only
  if it's wider than the page by itself.
- Tabs stop every eight columns of the line as it was sent, counting from its start or its last form
  feed. A wide character or an emoji takes two columns, and an accent takes none. An emoji that's
  joined from several, or has a skin tone, gets room for each part, in case they're drawn apart.
- A form feed ends the page, even an empty one, so a leading form feed makes a blank first page. One
  that follows a full page or ends the document adds no extra page. Padding that stands alone beside
  one makes no row.
- A line that starts with a single dot, and has more after it, is printed as it is.
- Pages keep their numbers from the whole document. Each copy starts on a new sheet, and its blanks
  come at the end.
- Staples and holes don't move the text, and there's no limit on how many sheets they go through.
- A caller that reads its sheets at under about 200 bytes a second looks as if it has stopped, and is
  cut off. The rate depends on the network's buffers.
- The server takes one connection for each 72 MiB of its memory, and tells further callers `busy`,
  whatever their address.
- A job that isn't confirmed is forgotten when its connection ends. A shutdown gives a job that's
  printing a few seconds to finish, and then resets its connection.
