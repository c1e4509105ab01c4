#!/usr/bin/env python3
"""Tries the built server on real sockets: random jobs at once, and the largest that it allows."""
import random
import textwrap
from concurrent.futures import ThreadPoolExecutor

from calls import MAX_BYTES, job, largest_document, largest_page_sizes, open_stream, replies_to
from server import running_server


def start_job(options, lines):
    """Sends a job up to its quote, and returns the connection and the quoted sheet count."""
    stream = open_stream()
    stream.write(job("press", options, lines, confirm=False, ending="\n"))
    stream.flush()
    for line in stream:
        assert not line.startswith(b"ERROR"), line
        if line.startswith(b"OK quote sheets="):
            return stream, int(line.split(b"=")[1])
    raise AssertionError("no quote")


def confirm(stream):
    stream.write(b"CONFIRM\nQUIT\n")
    stream.flush()


def print_job(options, lines):
    """Returns the sheets of each copy. A sheet maps a place to (page number, rows), or None."""
    stream, quoted = start_job(options, lines)
    with stream:
        confirm(stream)
        *layout, printed, _bye = stream.read().decode().splitlines()
    copies = {}
    for line in layout:
        words = line.split()
        if line.startswith("|"):
            rows.append(line[1:])
        elif words[0] == "SHEET":
            sheet = {}
            copies.setdefault(words[3], []).append(sheet)
        elif words[-1] == "BLANK":
            sheet[" ".join(words[:-1])] = None
        else:
            rows = []
            sheet[" ".join(words[:-2])] = (int(words[-1]), rows)
    assert printed == f"OK printed sheets={quoted}"
    assert sum(map(len, copies.values())) == quoted
    return list(copies.values())


def read_through(sheets):
    """Returns the pages that a reader sees, without the blanks at the end."""
    seen = []
    for sheet in reversed(sheets):
        if "FRONT RIGHT" in sheet:
            first_leaf = [sheet["FRONT RIGHT"], sheet["BACK LEFT"]]
            seen = first_leaf + seen + [sheet["BACK RIGHT"], sheet["FRONT LEFT"]]
        else:
            seen = list(sheet.values()) + seen
    while seen[-1] is None:
        seen.pop()
    return seen


def check_random_job(seed):
    rng = random.Random(seed)
    sides, columns, height = rng.choice([("one", 87, 64), ("two", 87, 64), ("booklet", 58, 43)])
    lines = [
        " ".join(str(rng.randrange(10 ** rng.randint(1, 12))) for _ in range(rng.randrange(40)))
        for _ in range(rng.randint(1, 400))
    ]
    rows = [row for line in lines for row in textwrap.wrap(line, columns) or [""]]
    heading = rng.choice([None, f"Report {seed}"])
    height -= 2 if heading else 0
    pages = [rows[at : at + height] for at in range(0, len(rows), height)]
    wanted = rng.choices(range(1, len(pages) + 1), k=rng.randint(1, 20))
    count = rng.randint(1, 3)

    options = [f"REQUIRE sides={sides}", f"COPIES {count}", "PAGES " + ",".join(map(str, wanted))]
    if heading:
        options.append(f"HEADING {heading}")
        for number, page in enumerate(pages, 1):
            page[:0] = [heading + f"Page {number} of {len(pages)}".rjust(columns - len(heading)), ""]
    expected = [(number, pages[number - 1]) for number in sorted(set(wanted))]
    assert [read_through(sheets) for sheets in print_job(options, lines)] == [expected] * count, seed


def check_largest_job():
    # 10,000 pages and exactly 8 MiB, each page asked for by its own range.
    lines = largest_document()
    backwards = ",".join(str(page) for page in range(10_000, 0, -1))
    [sheets] = print_job(["REQUIRE sides=booklet", f"PAGES {backwards}"], lines)
    assert ["".join(rows) + "\f" for _, rows in read_through(sheets)] == lines

    # With the most copies, this is gigabytes. Other jobs go on while its caller reads none of it.
    stream, quoted = start_job(["COPIES 999"], lines)
    with stream:
        assert quoted == 9_990_000
        confirm(stream)
        assert stream.readline() == b"SHEET 1 COPY 1\n"
        check_random_job(0)


def check_random_fit(seed):
    rng = random.Random(seed)
    widest = rng.randint(60, 213)
    lines = ["".join(rng.choices("ab  ", k=rng.randrange(widest))) for _ in range(rng.randrange(300))]
    lines.insert(rng.randint(0, len(lines)), "x" * widest)
    a4_pages = [(87, 64), (128, 43), (160, 58), (213, 72)]
    height = next(height for columns, height in a4_pages if columns >= widest)
    rows = [line.rstrip() for line in lines]
    [sheets] = print_job(["FIT"], lines)
    pages = [rows[at : at + height] for at in range(0, len(rows), height)]
    assert read_through(sheets) == list(enumerate(pages, 1)), seed


def check_page_limit_goes_by_chosen_settings():
    lines = ["x"] * 700_000 + ["x" * 100]
    too_large = b"\nERROR too_large the document is over 10000 pages\n"
    assert replies_to(job("office", [], lines, confirm=False)).endswith(too_large)
    portrait = ["FIT", "REQUIRE orientation=portrait"]
    assert replies_to(job("office", portrait, lines, confirm=False)).endswith(
        b" orientation=portrait pitch=15\nPAGES 8236 OF 8236\nOK quote sheets=8236\n"
    )
    # These are the most lines that FIT can have to hold.
    assert replies_to(job("office", ["FIT"], [""] * MAX_BYTES, confirm=False)).endswith(too_large)


def check_largest_fit():
    # The most rows there can be: 10,000 pages of 160, in exactly 8 MiB.
    lines = ["x" * 5] * 388_412 + ["x" * 4] * 1_211_587 + ["x" * 200]
    assert sum(len(line) + 1 for line in lines) == MAX_BYTES
    [sheets] = print_job(["FIT", "PREFER paper=tabloid", "PREFER orientation=portrait"], lines)
    assert len(sheets) == 10_000
    assert [row for _, rows in read_through(sheets) for row in rows] == lines


def check_largest_headings():
    replies = replies_to(job("office", ["HEADING Log"], ["x"] * 620_000))
    assert b"\nPAGES 10000 OF 10000\n" in replies
    assert b"\nFRONT PAGE 10000\n|Log" + b" " * 65 + b"Page 10000 of 10000\n|\n" in replies
    replies = replies_to(job("office", ["HEADING Log"], ["x"] * 620_001, confirm=False))
    assert replies.endswith(b"\nERROR too_large the document is over 10000 pages\n")

    # The longest heading, over exactly 8 MiB. The number's fifth digit takes another row, so the
    # document is laid out twice.
    heading = "x" * 68 + "\u0301" * 32_730
    assert len(f"HEADING {heading}".encode()) == 65_536
    lines = largest_document()
    [sheets] = print_job([f"HEADING {heading}", "PAGES 1-100,10000"], lines)
    assert read_through(sheets) == [
        (page, [heading, f"Page {page} of 10000".rjust(87), "", *textwrap.wrap(lines[page - 1], 87)])
        for page in [*range(1, 101), 10_000]
    ]


def check_job_sent_ahead(options, second):
    # The first job's sheet is the largest there can be, and the second job is the longest to send:
    # 10,000 pages and 8 MiB, with CR LF and a doubled dot on every line.
    first = job("press", [*options, "REQUIRE sides=two", "COPIES 3"], ["\u0301" * 32_767] * 128)
    assert sum(len(line) + (not line.startswith("..")) for line in second) == MAX_BYTES
    replies = replies_to(first + job("press", options, second))
    assert replies.count(b"\nSHEET ") == 3 + 10_000
    assert replies.endswith(b"\nOK printed sheets=10000\n")


def check_longest_job_sent_ahead():
    # Each page has the most rows that any can, and then a line with a form feed.
    lines = []
    for size in largest_page_sizes():
        share, left_over = divmod(size - len("\f\n"), 160)
        lines += ["..".ljust(share + (row < left_over), "x") for row in range(160)] + ["\f"]
    options = ["REQUIRE paper=tabloid", "REQUIRE pitch=20", *["PAGES 1-".ljust(65_536)] * 14]

    # The last option takes them to exactly 900 KiB.
    left_over = (900 << 10) - sum(len(f"{option}\r\n") for option in options)
    options.append("PAGES 1-".ljust(left_over - len("\r\n")))
    check_job_sent_ahead(options, lines)


def check_most_lines_sent_ahead():
    first = job("office", ["COPIES 5"], ["x" * 63] * 100_000)
    second = job("press", ["REQUIRE paper=tabloid", "REQUIRE pitch=20"], ["..abc"] * 1_600_000)
    replies = replies_to(first + second + b"QUIT\r\n")
    assert b"\nOK printed sheets=7815\n" in replies
    assert replies.endswith(b"\nOK printed sheets=10000\nOK bye\n")


def check_longest_lines():
    for line in ["x" * 65_536, "\t" * 65_535 + "x", "\u0301" * 32_768]:
        [sheets] = print_job([], [line] * 15)
        printed = "".join("".join(rows) for _, rows in read_through(sheets))
        assert printed == line.strip() * 15


def check_full_server():
    def next_caller():
        stream = open_stream()
        stream.write(job("desk", [], ["a"], confirm=False))
        stream.flush()
        return stream, stream.readline()

    # Half of the memory is for connections, at 36 MiB each.
    waiting = [next_caller() for _ in range(3)]
    assert [reply for _, reply in waiting] == [b"OK\n"] * 3
    refused, reply = next_caller()
    with refused:
        assert reply + refused.read() == b"ERROR busy try again later\n"
    for stream, _ in waiting:
        with stream:
            confirm(stream)
            assert stream.read().endswith(b"|a\nOK printed sheets=1\nOK bye\n")


with running_server():
    with ThreadPoolExecutor(16) as pool:
        list(pool.map(check_random_job, range(200)))
        list(pool.map(check_random_fit, range(200)))
    check_largest_job()
    check_largest_fit()
    check_largest_headings()
    check_page_limit_goes_by_chosen_settings()
    check_job_sent_ahead(["REQUIRE paper=tabloid"], ["..xxxxxxx"] * 708_608 + ["..xxxxxx"] * 251_392)
    check_job_sent_ahead(
        ["FIT", "REQUIRE paper=letter", "REQUIRE pitch=20"],
        ["..xxxxxxx"] * 388_608 + ["..xxxxxx"] * 611_392,
    )
    check_longest_job_sent_ahead()
    check_most_lines_sent_ahead()
    check_longest_lines()

with running_server(STET_MEMORY="256M"):
    check_full_server()
