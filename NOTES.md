# Notes

## Open questions
- **Where do the sheet layouts go?** The spec says that the server "writes" them. The printers are
  simulated, so they are written back to the caller, and nothing is saved.
- **Does a page range set the order?** The spec wants each selected page once, in reading order. So
  `5,1-3,2` prints 1, 2, 3 and 5.
- **Is a range past the last page a mistake?** A caller can't know the page count before the text is
  wrapped, so such pages are left out, and the quote says how many are selected. A job that selects
  no page at all is refused.
- **Should a preference that no printer knows be dropped?** `PREFER color=yes` or `PREFER paper=b5`
  ends the job with `bad_value`, which catches a misspelling. It could be quoted as dropped instead.
- **Should a stapler have a limit?** The spec gives none, so 10,000 sheets can be quoted as stapled.
  A limit could only be checked after the document is sent, which is too late for a requirement.
- **Should one caller be able to crowd out the rest?** The network is trusted, so there's no quota.
  One machine can keep every connection by sending a line a minute on each. About 30 jobs of millions
  of sheets at once make a new caller wait up to 5 s. A limit for each address would stop that, but
  would also refuse a busy office that shares one.
- **Should a batch of any size be able to go ahead of its replies?** A caller that's over 10 MiB ahead
  and doesn't read is cut off, partway through a job. Taking more would mean saving jobs to disk.

## Rules that must always hold
1. If the printer can't do something that I require, my job stops before I send the document.
2. I get every preference that the printer can fit in, and the quote names each one that I don't get.
3. Each page that I selected appears once in each copy, in reading order, even when it's folded.
4. I get exactly as many sheets as I was quoted.
5. Nothing is printed until I confirm.
6. None of my text is lost, reordered or pushed off the edge of a page.

## Other rules
- A later `PAGES` or `COPIES` replaces an earlier one. Repeating a requirement or a preference changes
  nothing, and a second preference for the same option is a fallback, reported as dropped if unused.
- A line breaks at the last space that fits, and a word is split only if it's wider than the page.
  Spaces at a break or at the end of a line are dropped, as is an indent that its first word doesn't
  fit after. Other spaces are kept. A letter with its marks, a flag or a joined emoji is split only
  if it's wider than the page by itself.
- Tabs stop every eight columns of the line as it was sent, counting from its start or its last form
  feed. A wide character or an emoji takes two columns, and an accent takes none. An emoji that's
  joined from several, or has a skin tone, gets room for each part, in case they're drawn apart.
- A form feed ends the page, even an empty one, so a leading form feed makes a blank first page. One
  that follows a full page or ends the document adds no extra page. Spaces or tabs that stand alone
  beside one make no row.
- A line that starts with a single dot, and has more after it, is printed as it is.
- Pages keep their numbers from the whole document. Each copy starts on a new sheet, and its blanks
  come at the end.
- Staples and holes don't move the text, and there's no limit on how many sheets they go through.
- A caller that reads its sheets at only a few KB a second looks as if it has stopped, and is cut off.
- The server takes one connection for each 68 MiB of its memory, and tells further callers `busy`.
- A job that isn't confirmed is forgotten when its connection ends. A shutdown gives a job that's
  printing a few seconds to finish, and then resets its connection.
