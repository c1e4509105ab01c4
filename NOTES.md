# Notes

## Open questions
None.

## Rules that must always hold
1. If the printer can't do something that I require, my job stops before I send the document.
2. I get every preference that the printer can fit in, unless `FIT` needs the room, and the quote
   names each one that I don't get.
3. Each page that I selected appears once in each copy, in reading order, even when it's folded.
4. I get exactly as many sheets as I was quoted.
5. Nothing is printed until I confirm.
6. None of my text is lost, reordered or pushed off the edge of a page.
7. With `FIT`, none of my lines is ever wrapped. My job is refused as too wide only if no settings
   could hold it that meet my requirements, on a4 or a paper that I required or preferred.
8. A job is printed with exactly the settings that were quoted, and they meet everything that I
   required.
9. The quote warns me exactly when one of my lines is wider than the page.
10. With a heading, every page shows its own number and the document's number of pages, just as the
    layout and the quote give them.
11. I can send any one job that the limits allow, with up to 900 KiB of options, ahead of replies that
    I haven't read. Within those limits I get every sheet of the job before it, whether the later job
    is good or refused.
12. A server that starts has the memory for any one job that the limits allow.
13. Spaces, tabs or ideographic spaces after a line's text never change how it's laid out.

## Other rules

### Options
- A preference that no printer knows, such as `color=yes`, `paper=b5` or `pitch=17`, ends the job with
  `bad_value`.
- Repeating a requirement or a preference changes nothing. A second preference for the same option is
  a fallback, and is reported as dropped if it isn't used.
- Pages past the last one are left out of a range, and the quote says how many are selected. A job
  that selects no page at all is refused.
- Staples and holes don't move the text, and there's no limit on how many sheets they go through.

### Lines and pages
- A line breaks at the last space that fits, and the spaces at the break are dropped. A word is split
  only if it's wider than the page, and so is a letter with its marks, a flag or a joined emoji.
- An indent is dropped if its first word doesn't fit after it, and the line counts as `WRAPPED` even
  if it then takes one row. Other spaces are kept.
- Tabs stop every eight columns of the line as it was sent, counting from its start or its last form
  feed. A wide character or an emoji takes two columns, and an accent takes none. An emoji that's
  joined from several, or has a skin tone, gets room for each part, in case they're drawn apart.
- A form feed ends the page, even an empty one, so a leading form feed makes a blank first page. One
  that follows a full page or ends the document adds no extra page.
- A line that starts with a single dot, and has more after it, keeps its dot.
- Selected pages keep their numbers from the whole document, and each copy starts on a new sheet.

### Headings
- A heading that's wider than the page wraps as a line does. The number goes on its last row, if that
  leaves a space before the last page's number. Otherwise it has the next row to itself, on every page.
- Rules 7 and 9 are about the document's lines, so a heading affects neither `FIT` nor `WRAPPED`.
- A heading of only spaces and ideographic spaces is `bad_command`. One with a tab is `bad_text`, even
  if the tab is just after `HEADING` or at the end.

### When a document is refused
- Bad text and too many bytes end the job as the document arrives.
- So do too many pages, and a heading that leaves no row ends it straight after `DATA`. But with `FIT`
  both wait for the closing dot, so a document that's too wide and too long is `too_wide`.
- If it takes the number of pages to tell whether the number fits beside the heading, then too many
  pages wait for the closing dot too, and so does the refusal if the number's row was the last one.

### Connections
- The server takes one connection for each 72 MiB of its memory, and tells further callers `busy`.
  There's no quota for a caller or an address, so one machine can hold every connection, and many huge
  jobs at once make a new caller wait.
- Besides the time limits in README.md, a caller is cut off, even partway through a job, if it:
  - is over 12 MiB ahead of its replies and doesn't read.
  - reads its sheets at under about 200 bytes a second, which looks as if it has stopped. The rate
    depends on the network's buffers.
  - was refused for what it sent, and is then silent for a minute, or goes on for five minutes or 12 MiB.
- A refused caller keeps its connection's place until it hangs up or is cut off. After `QUIT`, a refusal
  or the end of a caller's input, the place is also kept for up to six minutes while replies are
  undelivered. The connection is then closed, and they may be lost.
- A job that isn't confirmed is forgotten when its connection ends.
- A shutdown gives a job that's printing a few seconds to finish, and then resets its connection.
