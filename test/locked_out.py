#!/usr/bin/env python3
"""A lock that stops renewals is an outage, even though a second copy has none that are waiting.

The leases and locks are short unless an argument gives the lease, such as 15.
"""
import contextlib
import subprocess
import sys
import time

from crowds import Fleet
from harness import PSQL, left_open, running, sleep_until

LEASE = int(sys.argv[1]) if sys.argv[1:] else 8


@contextlib.contextmanager
def reindex_waiting():
    with left_open("select count(*) from st_key"):
        reindex = subprocess.Popen(PSQL + ["-c", "reindex table st_key"])
        yield
    assert reindex.wait() == 0


with running(0) as server, running(1):
    admin = server.log_in()
    one, two = (server.add_machine(admin, name, ["web"]) for name in ["one", "two"])
    with Fleet(server, {"a": one}, LEASE):
        for lock in [reindex_waiting(), left_open("lock table heartbeat in share mode")]:
            version = server.register(two, "b", LEASE)
            with lock:
                time.sleep(LEASE * 4 / 3)
            ended = time.monotonic()
            sleep_until(ended + LEASE * 2 / 3)
            assert server.listed() == (version, ["a", "b"]), server.listed()
            sleep_until(ended + LEASE + 5)
            assert server.listed() == (version + 1, ["a"]), server.listed()
