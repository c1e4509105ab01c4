#!/usr/bin/env python3
"""Checks how the server fails when it has nowhere to listen."""
from server import failed_start, running_server

exit_code, error = failed_start(arguments=[])
assert exit_code == 2 and b"--listen" in error, (exit_code, error)

# The address is taken by another server.
with running_server():
    exit_code, error = failed_start()
    assert exit_code == 1, (exit_code, error)
