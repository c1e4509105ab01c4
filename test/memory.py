#!/usr/bin/env python3
"""Checks that a server has the memory for the jobs that it takes."""
import os
import socket
import subprocess

from server import COMMAND, PORT, running_server


def job(options, lines):
    return "\r\n".join(["PRINTER office", *options, "DATA", *lines, ".", "CONFIRM", ""]).encode()


def replies_to(jobs):
    with socket.create_connection(("127.0.0.1", PORT), timeout=60) as caller:
        caller.sendall(jobs + b"QUIT\n")
        return caller.makefile("rb").read()


def check_refuses_to_start(memory):
    settings = os.environ | {"STET_MEMORY": memory}
    ended = subprocess.run(COMMAND, capture_output=True, env=settings, timeout=10)
    assert ended.returncode == 1 and ended.stdout == b"" and b"72 MiB" in ended.stderr, ended


check_refuses_to_start("32M")
check_refuses_to_start("71M")
with running_server(STET_MEMORY="72M"):
    replies = replies_to(job(["FIT"], ["x" * 66] * 125_000))
    assert b"\nOK quote sheets=1954\n" in replies and replies.count(b"\nSHEET ") == 1954
    assert replies.endswith(b"\nOK printed sheets=1954\nOK bye\n")
