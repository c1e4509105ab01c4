#!/usr/bin/env python3
"""Checks that a server has the memory for the jobs that it takes."""
import os
import socket
import subprocess
from concurrent.futures import ThreadPoolExecutor

from server import COMMAND, PORT, running_server


def job(options, lines):
    return "\r\n".join(["PRINTER office", *options, "DATA", *lines, ".", "CONFIRM", ""]).encode()


def replies_to(jobs):
    with socket.create_connection(("127.0.0.1", PORT), timeout=60) as caller:
        caller.sendall(jobs + b"QUIT\n")
        return caller.makefile("rb").read()


def check_refuses_to_start(memory):
    settings = os.environ | {"STET_MEMORY": memory}
    ended = subprocess.run(COMMAND, capture_output=True, env=settings, timeout=10)
    assert ended.returncode == 1 and ended.stdout == b"" and b"72 MiB" in ended.stderr, ended


# Each has about 8 MiB, and is held whole while it's laid out. The first has all its text on one
# sheet, the second's pages have just outgrown their room, and the third is laid out twice.
HEAVIEST_JOBS = [
    job(["FIT", "REQUIRE sides=two"], ["\u0301" * 32_767] * 128),
    job(["FIT"], ["\u0301" * 512 + "\f"] * 8176),
    job(["HEADING " + "x" * 68], ["x" * 836 + "\f"] * 10_000),
]


def check_holds_what_it_takes(mebibytes):
    """Returns how many callers the server took, of several that came at once from their own addresses."""
    settings = os.environ | {"STET_MEMORY": f"{mebibytes}M"}
    with subprocess.Popen(COMMAND, stdout=subprocess.PIPE, env=settings) as server:
        try:
            if not server.stdout.readline():
                return 0
            with ThreadPoolExecutor(3) as pool:
                return sum(pool.map(lambda host: is_taken(f"127.0.0.{host}"), [1, 2, 3]))
        finally:
            server.kill()


def is_taken(address):
    """Unless the server is busy, it has to print each heavy job, with the next one sent ahead."""
    with socket.create_connection(("127.0.0.1", PORT), 60, (address, 0)) as caller:
        replies = caller.makefile("rb")
        caller.sendall(b"PRINTERS\n")
        if replies.readline().startswith(b"ERROR busy "):
            return False
        caller.sendall(HEAVIEST_JOBS[0])
        for ahead in [*HEAVIEST_JOBS[1:], b"QUIT\n"]:
            caller.sendall(ahead)
            assert any(line.startswith(b"OK printed ") for line in replies)
        assert replies.read() == b"OK bye\n"
        return True


assert sum(map(check_holds_what_it_takes, [16, 32, 48, 64, 72, 143, 144])) > 0

check_refuses_to_start("32M")
check_refuses_to_start("71M")
with running_server(STET_MEMORY="72M"):
    replies = replies_to(job(["FIT"], ["x" * 66] * 125_000))
    assert b"\nOK quote sheets=1954\n" in replies and replies.count(b"\nSHEET ") == 1954
    assert replies.endswith(b"\nOK printed sheets=1954\nOK bye\n")
