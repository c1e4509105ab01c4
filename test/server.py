"""Starts the built server for the scripts."""
import os
import subprocess
from contextlib import contextmanager

PORT = int(os.environ["PORT"])
COMMAND = [os.environ["PROGRAM"], "--listen", f"127.0.0.1:{PORT}"]


@contextmanager
def running_server(**settings):
    server = subprocess.Popen(COMMAND, stdout=subprocess.PIPE, env=os.environ | settings)
    try:
        assert server.stdout.readline().startswith(b"listening on")
        yield
        server.terminate()
        assert server.wait(10) == 0
    finally:
        server.kill()
