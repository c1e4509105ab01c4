#!/usr/bin/env python3
"""Takes the time limits to their ends on real sockets, in about eight minutes.

    stet build && PROGRAM=tmp/main PORT=9100 slow/minutes.py
"""
import socket
import sys
import time
from pathlib import Path

sys.path.insert(0, str(Path(__file__).resolve().parent.parent / "test"))

from pacing import UNSUPPORTED, check_newcomer_is_turned_away, check_slow_job
from pacing import confirm_job, read_past_job, side_by_side
from server import running_server


def good_job(sheets):
    return b"DATA\n", b"|a\nOK printed sheets=%d\nOK bye\n" % sheets


def check_late_reader(last_lines, last_replies, closes):
    # The system holds 50 sheets, so the server has nothing more to send while they wait.
    with confirm_job(50) as caller:
        caller.sendall(last_lines)
        if closes:
            caller.shutdown(socket.SHUT_WR)
        time.sleep(355)
        assert read_past_job(caller, 50) == last_replies


def check_caller_that_never_reads(sheets, second_job):
    try:
        with confirm_job(sheets) as caller:
            caller.sendall(b"PRINTER office\n" + second_job[0])
            for seconds in range(1, 380):
                time.sleep(1)
                caller.sendall(b"a\n")
    except ConnectionError:
        assert seconds > 355
        return
    raise AssertionError("the caller wasn't cut off")


with running_server():
    refused = b"PRINTER office\n" + UNSUPPORTED[0]
    side_by_side(
        lambda: check_slow_job(50, UNSUPPORTED, 6, gap=49, read_after=58),
        lambda: check_slow_job(100, UNSUPPORTED, 6, gap=45),
        lambda: check_slow_job(1563, good_job(2), 90),
        lambda: check_slow_job(1563, good_job(5), 280),
        lambda: check_slow_job(1563, good_job(5), 295, read_after=58),
        lambda: check_slow_job(50, good_job(5), 295, read_after=58),
        lambda: check_late_reader(b"QUIT\n", b"OK bye\n", closes=False),
        lambda: check_late_reader(b"", b"", closes=True),
        lambda: check_late_reader(refused, UNSUPPORTED[1], closes=True),
        lambda: check_caller_that_never_reads(1563, good_job(6)),
        lambda: check_caller_that_never_reads(50, UNSUPPORTED),
    )

# This server has room for one caller.
with running_server(STET_MEMORY="72M"):
    side_by_side(
        lambda: check_slow_job(50, good_job(2), 90),
        lambda: check_newcomer_is_turned_away(70),
    )
