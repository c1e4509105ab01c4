#!/usr/bin/env python3
"""Checks that a server has the memory for the jobs that it takes."""
from concurrent.futures import ThreadPoolExecutor

from calls import connect, job, largest_document, replies_to
from server import failed_start, running_server

# Each has about 8 MiB, and is held whole while it's laid out. The first has all its text on one
# sheet, the second's pages have just outgrown their room, and the third is laid out twice.
HEAVIEST_JOBS = [
    job("office", ["FIT", "REQUIRE sides=two"], ["\u0301" * 32_767] * 128),
    job("office", ["FIT"], ["\u0301" * 512 + "\f"] * 8176),
    job("office", ["HEADING " + "x" * 68], largest_document()),
]


def check_refuses_to_start(mebibytes):
    exit_code, error = failed_start(STET_MEMORY=f"{mebibytes}M")
    assert exit_code == 1 and b"72 MiB" in error, (exit_code, error)


def check_holds_what_it_takes(mebibytes):
    """Several callers come at once, each from its own address."""
    with running_server(STET_MEMORY=f"{mebibytes}M"), ThreadPoolExecutor(3) as pool:
        assert sum(pool.map(is_taken, ["127.0.0.1", "127.0.0.2", "127.0.0.3"])) > 0


def is_taken(address):
    """Unless the server is busy, it has to print each heavy job, with the next one sent ahead."""
    with connect(timeout=60, source=address) as caller:
        replies = caller.makefile("rb")
        caller.sendall(b"PRINTERS\n")
        if replies.readline().startswith(b"ERROR busy "):
            return False
        caller.sendall(HEAVIEST_JOBS[0])
        for ahead in [*HEAVIEST_JOBS[1:], b"QUIT\n"]:
            caller.sendall(ahead)
            assert any(line.startswith(b"OK printed ") for line in replies)
        assert replies.read() == b"OK bye\n"
        return True


for mebibytes in [16, 32, 48, 64, 71]:
    check_refuses_to_start(mebibytes)
for mebibytes in [72, 143, 144]:
    check_holds_what_it_takes(mebibytes)

with running_server(STET_MEMORY="72M"):
    replies = replies_to(job("office", ["FIT"], ["x" * 66] * 125_000) + b"QUIT\n")
    assert b"\nOK quote sheets=1954\n" in replies and replies.count(b"\nSHEET ") == 1954
    assert replies.endswith(b"\nOK printed sheets=1954\nOK bye\n")
