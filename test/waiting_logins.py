#!/usr/bin/env python3
"""Polls are answered when more logins are waiting to be saved than the server has slots for."""
import time
from concurrent.futures import ThreadPoolExecutor

from harness import PASSWORD, left_open, run_alone, running

MEMORY = "128M"  # This allows 384 polls and changes at once.
LOGINS = 600
WRITERS = 20


def log_in(server):
    return server.status("POST", "/login", {"name": "admin", "password": PASSWORD})


# The library refuses logins that it has no time to hash, so this can't share the processors.
run_alone()

with running(STET_MEMORY=MEMORY) as server, ThreadPoolExecutor(LOGINS + WRITERS + 1) as pool:
    # The logins would end an admin's session, since each member only has so many.
    key = server.add_machine(server.log_in(), "box", ["web"])
    ranking = {"priority": 0, "weight": 1}
    with left_open("update target set weight = 9"):
        # These take every connection that a login could be saved on.
        paths = [f"/services/web/targets/box-{n}/1" for n in range(WRITERS)]
        changes = [pool.submit(server.call, "PUT", path, ranking, key) for path in paths]

        # They're spread out, since the library refuses more than it has time to hash.
        logins = []
        for _ in range(LOGINS):
            time.sleep(0.015)
            logins.append(pool.submit(log_in, server))

        listing = pool.submit(server.call, "GET", "/zone").result(timeout=5)
        assert listing == {"version": 0, "targets": []}

    assert sorted(change.result()["version"] for change in changes) == list(range(1, WRITERS + 1))

    # There's no room for all of them, but half of the slots is what the library lets wait.
    statuses = [login.result() for login in logins]
    assert set(statuses) == {200, 503} and statuses.count(200) >= 192, statuses
    assert log_in(server) == 200
