# Reviews

## 2027-01-06, of 854036e

One bug. I found no wrong quote, layout or heading, and no panic.

### Bug: a confirmed job loses its sheets if the next job is refused while it's still being sent

**Input.** A script confirms a job of 100 sheets, sends a second job ahead, and then reads. The second
job requires something that the printer lacks, and takes 15 seconds to send, as a report does that's
sent while it's being made. With `tmp/main --listen 127.0.0.1:9100` running:

```python
import socket, time
caller = socket.create_connection(("127.0.0.1", 9100))
caller.sendall(b"PRINTER office\nDATA\n" + (b"x" * 63 + b"\n") * 6400 + b".\nCONFIRM\n")
replies = b""
try:
    caller.sendall(b"PRINTER office\nREQUIRE punch=yes\nDATA\n")
    for _ in range(15):
        time.sleep(1)
        caller.sendall(b"a\n")
    caller.sendall(b".\nCONFIRM\nQUIT\n")
except OSError as error:
    print(error)
while more := caller.recv(65536):
    replies += more
print(replies.count(b"\nSHEET "), b"OK printed sheets=100" in replies, b"ERROR" in replies)
```

**The right answer** is all 100 sheets and `OK printed sheets=100`, and then `ERROR unsupported` for
the second job, so the script should print `100 True True`. SPEC.md and rule 4 of NOTES.md promise
the quoted number of sheets, and README.md lets a script send a job ahead. This one is under 100 bytes
ahead, and well inside the minute that it has to read.

**What it did,** in five runs of five: the connection was reset after about 10 seconds, and the script
printed `29 False False`. The replies stop in sheet 29, with no `OK printed` and no `ERROR`. So most
of a good job is lost, and the script isn't told what was wrong with the next one.

It also happened with first jobs of 32 and 50 sheets, with `bad_text` as the second job's error, with
a second job sent steadily at 500 KB a second, and with a single pause of 10 seconds. Nothing was lost
with `punch=no`, with the second job sent at once, with a single pause of 3 or 30 seconds, or with
first jobs of 10, 313, 782 or 1,563 sheets. Those sizes may differ on another machine.

### For the owner to decide

README.md or NOTES.md allows each of these, so they aren't counted as bugs.

- **Should a job that's sent ahead have its five minutes to arrive?** Behind a confirmed job of 1,563
  sheets, I sent a valid one at a line a second. After a minute of unread replies the connection was
  reset, and the first job ended in sheet 29 with no `ERROR`. Rule 12 says that any job can go ahead.
- **Should a line lose its whole indent?** 80 spaces and `12345678`, one column too wide for A4, is
  printed at the left margin. That puts a right-aligned total under a table's first column. The quote
  says only `WRAPPED 1`.
- **Should the quote warn of a heading that wraps?** One of 132 columns takes two rows, even with `FIT`,
  and there's no `WRAPPED`. One of 61 rows turned 10,000 short lines into 10,000 sheets, as was quoted.
- **Should a joined emoji take two columns?** With `FIT`, 210 `x` and a family of three are refused as
  needing 216 columns of 213, though they'd take 212 if the family were drawn as one.

These gaps are already settled by tickets, and behave as NOTES.md says. A caller that was 25 MB ahead
was reset in sheet 92 of 7,815. Three idle callers filled a server with 256 MB. `PREFER color=yes` ended
the job, and 10,000 sheets were stapled.

### What I tried

- 3,000 random jobs, four at a time, against a model of my own. They mixed all the printers and options
  with `FIT`, ranges, copies, wrapped lines and long headings. Every quote and layout matched.
- Empty documents, form feeds, a byte order mark, stray CRs, leading dots, text that looks like the
  protocol, emoji at a row's end, and input that's cut short.
- Headings that just fit and just don't, one that needs another row at page 10, and the tallest one.
- The longest lines, and jobs of about 8 MiB with `FIT` and a heading, sent ahead. Up to 14 callers sent
  such jobs at once, to servers with 128 MB to 1 GB. One connection ran 20,000 jobs.
- Slow senders and readers, each timeout, bad jobs after good ones, a full server, and a shutdown while
  busy followed by a restart.

## 2027-01-06, a second review, of 0a50c7d

No new bug. The one above is still there: its script printed `29 False False` again.

### For the owner to decide

README.md or NOTES.md allows each of these, or leaves it open.

- **Should `FIT` keep a report's own pages whole?** Ten pages of 60 lines of 132 columns, each ended by
  a form feed, get landscape at pitch 15, which has 58 rows. So they take 20 sheets, as quoted, and every
  other one has just two lines. With `PREFER orientation=portrait` they take 10.
- **Should `FIT` choose settings that get the job refused?** 600,000 lines of `x` and one of 100 `x` are
  quoted 9,376 pages. With `FIT` they're `too_large`, though portrait at pitch 15 would hold them.
- **Should a caller time out while it's still reading its sheets?** One read a job of 10,000 sheets
  quickly, and then one of 1,000 at eight sheets (33 KB) a second. It got them all, but its next job got
  `ERROR timeout`. Without the quick job first, the next job printed.
- **Should a server with under 72 MiB refuse to start?** With `STET_MEMORY=32M` it still takes a caller.
  125,000 lines of 66 `x` with `FIT` then got a reset before the quote, with no `ERROR`, in three runs of
  three. With 48 MB they printed.
- **Is an ideographic space (U+3000) a space?** It isn't dropped from a line's end. So `ab` padded with
  50 of them is `WRAPPED` and gains a row that looks empty, and with 110 `FIT` refuses it as `too_wide`.

Two more gaps behave as NOTES.md says. A caller that read 2 KB a second was reset in sheet 46 of 300.
One at 4 KB a second was reset too, after a quick start, and none was at 8 KB or more. Behind 300 jobs
of 8 MiB, a job of one line waited 28 seconds.

### What I tried

- About 50 callers that read at 2 to 64 KB a second for up to five minutes, with `QUIT` sent ahead,
  with their sending side closed, or with another job to follow.
- 380,000 small jobs sent ahead of a large one's replies, a job with 230,000 options, and 250 large
  quotes on one connection, while another caller kept printing. It never waited three seconds.
- The ticket's case 8 and heavier pairs of jobs, sent slowly on every connection at once, to servers
  with 64 MB to 4 GB. All of them printed.
- 1,000 callers that hung up or reset at various stages, on a server with three connections. The next
  caller was never turned away.
- A job split at each byte, and cut off at each byte. The longest line, with its CR and LF sent apart.
  A line that's too long, half a job, or bytes after `QUIT`, behind a confirmed job. An HTTP request.
- 3,000 random documents and headings in Hindi, Tamil, Thai, Hebrew, Arabic, Korean and Japanese, with
  flags, keycaps and odd spaces. No text was lost, no page was misnumbered, and no document's letter
  was parted from its marks.
- Odd and huge page ranges, the output of `pr`, and the server's own replies sent back as a document.
