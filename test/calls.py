"""Builds jobs, and calls the server, for the scripts."""
import socket

from server import HOST, PORT

MAX_BYTES = 8 << 20
MAX_PAGES = 10_000


def connect(timeout=30, source=None):
    return socket.create_connection((HOST, PORT), timeout, (source, 0) if source else None)


def open_stream():
    """Returns a new connection as a file, which hangs up when it's closed."""
    with connect(timeout=60) as caller:
        return caller.makefile("rwb")


def replies_to(sent):
    """Sends everything and closes the sending side, before it reads any reply."""
    with connect() as caller:
        caller.sendall(sent)
        caller.shutdown(socket.SHUT_WR)
        return caller.makefile("rb").read()


def job(printer, options, lines, confirm=True, ending="\r\n"):
    """Returns all that's sent for one job. A line's leading dot has to be doubled already."""
    commands = [f"PRINTER {printer}", *options, "DATA", *lines, ".", *(["CONFIRM"] if confirm else [])]
    return (ending.join(commands) + ending).encode()


def largest_page_sizes():
    """Shares out the most bytes that a document may have, among the most pages."""
    share, left_over = divmod(MAX_BYTES, MAX_PAGES)
    return [share + 1] * left_over + [share] * (MAX_PAGES - left_over)


def largest_document():
    """Returns a line for each page. Its form feed and its newline count as two of the bytes."""
    lines = ["x" * (size - 2) + "\f" for size in largest_page_sizes()]
    assert len(lines) == MAX_PAGES and sum(len(line) + 1 for line in lines) == MAX_BYTES
    return lines
