#!/usr/bin/env python3
"""Sends a job slowly behind a confirmed one, on real sockets, where a reset discards replies."""
import socket
import time
from concurrent.futures import ThreadPoolExecutor

from server import PORT, running_server

GO_AHEAD = b"OK\nOK send the document, and then a line with only a dot\n"

# How each kind of second job starts, and how its replies end.
UNSUPPORTED = b"REQUIRE punch=yes\nDATA\n", b"OK\nERROR unsupported office lacks punch=yes\n"
BAD_TEXT = b"DATA\n\1\n", GO_AHEAD + b"ERROR bad_text the document has the control character 0x01\n"
TOO_LONG = b"DATA\n" + b"x" * 70_000 + b"\n", GO_AHEAD + b"ERROR too_large a line is over 65536 bytes\n"


def confirm_job(sheets):
    caller = socket.create_connection(("127.0.0.1", PORT), timeout=30)
    caller.sendall(b"PRINTER office\nDATA\n" + (b"x" * 63 + b"\n") * 64 * sheets + b".\nCONFIRM\n")
    return caller


def read_past_job(caller, sheets):
    """Checks that the whole of the confirmed job arrives, and returns the replies that follow it."""
    job, printed, rest = caller.makefile("rb").read().partition(b"OK printed sheets=%d\n" % sheets)
    assert printed and job.count(b"\nSHEET ") == sheets and job.count(b"\n|") == 64 * sheets
    return rest


def check_slow_job(sheets, second_job, line_count, gap=1, read_after=0):
    start, last_replies = second_job
    with confirm_job(sheets) as caller:
        caller.sendall(b"PRINTER office\n" + start)
        for _ in range(line_count):
            time.sleep(gap)
            caller.sendall(b"a\n")
        caller.sendall(b".\nCONFIRM\nQUIT\n")
        time.sleep(read_after)
        assert read_past_job(caller, sheets).endswith(last_replies)


def check_newcomer_is_turned_away(delay):
    time.sleep(delay)
    with socket.create_connection(("127.0.0.1", PORT), timeout=30) as caller:
        caller.sendall(b"QUIT\n")
        assert caller.makefile("rb").read() == b"ERROR busy try again later\n"


def check_input_after_the_end(last_line, last_reply):
    with confirm_job(50) as caller:
        caller.sendall(last_line.ljust(12 << 20, b"\n"))
        assert read_past_job(caller, 50).startswith(last_reply)


def check_caller_can_call_again(last_line, last_reply):
    for _ in range(5):
        with confirm_job(50) as caller:
            caller.sendall(last_line)
            caller.shutdown(socket.SHUT_WR)
            time.sleep(0.1)
            assert read_past_job(caller, 50).startswith(last_reply)


def check_quit_frees_the_place():
    with confirm_job(1) as first:
        first.sendall(b"QUIT\n")
        assert read_past_job(first, 1) == b"OK bye\n"
        time.sleep(0.5)
        check_slow_job(1, UNSUPPORTED, 0)


def side_by_side(*checks):
    with ThreadPoolExecutor(len(checks)) as pool:
        failures = [done.exception() for done in list(map(pool.submit, checks))]
    assert not any(failures), failures


if __name__ == "__main__":
    with running_server():
        side_by_side(
            lambda: check_slow_job(100, UNSUPPORTED, 15),
            lambda: check_slow_job(50, BAD_TEXT, 15),
            lambda: check_slow_job(50, TOO_LONG, 15),
        )

    # This server has room for one caller.
    with running_server(STET_MEMORY="72M"):
        side_by_side(
            lambda: check_slow_job(50, UNSUPPORTED, 1, gap=8),
            lambda: check_newcomer_is_turned_away(7),
        )
        for ending in [(b"QUIT\n", b"OK bye\n"), (b"HELLO\n", b"ERROR bad_command ")]:
            check_input_after_the_end(*ending)
            check_caller_can_call_again(*ending)
        check_quit_frees_the_place()
