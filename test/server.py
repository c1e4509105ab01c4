"""Starts the built server for the scripts."""
import os
import subprocess
from contextlib import contextmanager

PROGRAM = os.environ["PROGRAM"]
HOST, PORT = "127.0.0.1", int(os.environ["PORT"])
LISTEN = ["--listen", f"{HOST}:{PORT}"]


@contextmanager
def running_server(**settings):
    server = subprocess.Popen([PROGRAM, *LISTEN], stdout=subprocess.PIPE, env=os.environ | settings)
    try:
        assert server.stdout.readline().startswith(b"listening on")
        yield
        server.terminate()
        assert server.wait(10) == 0
    finally:
        server.kill()


def failed_start(arguments=LISTEN, **settings):
    """Returns the exit code and standard error of a server that mustn't write to standard output."""
    ended = subprocess.run([PROGRAM, *arguments], capture_output=True, env=os.environ | settings, timeout=10)
    assert ended.stdout == b"", ended
    return ended.returncode, ended.stderr
