# Notes

## Open questions
- **Where do the sheet layouts go?** The spec says that the server "writes" them. The printers are
  simulated, so they are written back to the caller, and nothing is saved.
- **Does a page range set the order?** The spec wants each selected page once, in reading order. So
  `5,1-3,2` prints 1, 2, 3 and 5.
- **Is a range past the last page a mistake?** A caller can't know the page count before the text is
  wrapped, so such pages are left out, and the quote says how many are selected. A job that selects
  no page at all is refused.

## Rules that must always hold
1. If the printer can't do something that I require, my job stops before I send the document.
2. I get every preference that the printer can fit in, and the quote names each one that I don't get.
3. Each page that I selected appears once in each copy, in reading order, even when it's folded.
4. I get exactly as many sheets as I was quoted.
5. Nothing is printed until I confirm.
6. None of my text is lost, reordered or pushed off the edge of a page.
