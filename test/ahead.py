#!/usr/bin/env python3
"""Sends a job slowly behind a confirmed one, on real sockets, where a reset discards replies."""
import socket
import time

from pacing import UNSUPPORTED, check_newcomer_is_turned_away, check_slow_job
from pacing import confirm_job, read_past_job, side_by_side
from server import running_server

GO_AHEAD = b"OK\nOK send the document, and then a line with only a dot\n"

# These are second jobs, like UNSUPPORTED.
BAD_TEXT = b"DATA\n\1\n", GO_AHEAD + b"ERROR bad_text the document has the control character 0x01\n"
TOO_LONG = b"DATA\n" + b"x" * 70_000 + b"\n", GO_AHEAD + b"ERROR too_large a line is over 65536 bytes\n"


def check_input_after_the_end(last_line, last_reply):
    with confirm_job(50) as caller:
        caller.sendall(last_line.ljust(12 << 20, b"\n"))
        assert read_past_job(caller, 50).startswith(last_reply)


def check_caller_can_call_again(last_line, last_reply):
    for _ in range(5):
        with confirm_job(50) as caller:
            caller.sendall(last_line)
            caller.shutdown(socket.SHUT_WR)
            time.sleep(0.1)
            assert read_past_job(caller, 50).startswith(last_reply)


def check_quit_frees_the_place():
    with confirm_job(1) as first:
        first.sendall(b"QUIT\n")
        assert read_past_job(first, 1) == b"OK bye\n"
        time.sleep(0.5)
        check_slow_job(1, UNSUPPORTED, 0)


with running_server():
    side_by_side(
        lambda: check_slow_job(100, UNSUPPORTED, 15),
        lambda: check_slow_job(50, BAD_TEXT, 15),
        lambda: check_slow_job(50, TOO_LONG, 15),
    )

# This server has room for one caller.
with running_server(STET_MEMORY="72M"):
    side_by_side(
        lambda: check_slow_job(50, UNSUPPORTED, 1, gap=8),
        lambda: check_newcomer_is_turned_away(7),
    )
    for ending in [(b"QUIT\n", b"OK bye\n"), (b"HELLO\n", b"ERROR bad_command ")]:
        check_input_after_the_end(*ending)
        check_caller_can_call_again(*ending)
    check_quit_frees_the_place()
