"""Callers that send a job slowly behind a confirmed one, for ahead.py and ../slow/minutes.py."""
import time
from concurrent.futures import ThreadPoolExecutor

from calls import connect, job

# A second job is how it starts, after `PRINTER office`, and how its replies end.
UNSUPPORTED = b"REQUIRE punch=yes\nDATA\n", b"OK\nERROR unsupported office lacks punch=yes\n"


def confirm_job(sheets):
    caller = connect()
    caller.sendall(job("office", [], ["x" * 63] * 64 * sheets, ending="\n"))
    return caller


def read_past_job(caller, sheets):
    """Checks that the whole of the confirmed job arrives, and returns the replies that follow it."""
    layouts, printed, rest = caller.makefile("rb").read().partition(b"OK printed sheets=%d\n" % sheets)
    assert printed and layouts.count(b"\nSHEET ") == sheets and layouts.count(b"\n|") == 64 * sheets
    return rest


def check_slow_job(sheets, second_job, line_count, gap=1, read_after=0):
    start, last_replies = second_job
    with confirm_job(sheets) as caller:
        caller.sendall(b"PRINTER office\n" + start)
        for _ in range(line_count):
            time.sleep(gap)
            caller.sendall(b"a\n")
        caller.sendall(b".\nCONFIRM\nQUIT\n")
        time.sleep(read_after)
        assert read_past_job(caller, sheets).endswith(last_replies)


def check_newcomer_is_turned_away(delay):
    time.sleep(delay)
    with connect() as caller:
        caller.sendall(b"QUIT\n")
        assert caller.makefile("rb").read() == b"ERROR busy try again later\n"


def side_by_side(*checks):
    with ThreadPoolExecutor(len(checks)) as pool:
        failures = [done.exception() for done in list(map(pool.submit, checks))]
    assert not any(failures), failures
