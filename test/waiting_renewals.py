#!/usr/bin/env python3
"""Renewals have slots to spare beside a crowd of changes, and a crowd of them leaves polls room."""
import time
from concurrent.futures import ThreadPoolExecutor

from harness import left_open, running

MEMORY = "256M"  # This allows 768 polls, renewals and changes at once, and 512 other requests.
CROWD = 900


def try_to_renew(server, key):
    return server.status("POST", "/renew", token=key)


def try_to_register(server, key):
    body = {"priority": 0, "weight": 1, "lease": 600}
    return server.status("PUT", "/services/web/targets/a/1", body, key)


def gather(pool, send):
    """Sends a crowd of requests, no faster than the server accepts connections."""
    crowd = []
    for n in range(CROWD):
        time.sleep(0.002)
        crowd.append(pool.submit(send, n))
    time.sleep(1)
    return crowd


with running(STET_MEMORY=MEMORY) as server, ThreadPoolExecutor(CROWD + 2) as pool:
    key = server.add_machine(server.log_in(), "one", ["web"])
    server.register(key, "a", 600)

    with left_open("lock table zone, target, lease, machine, st_key in exclusive mode"):
        changes = gather(pool, lambda _: try_to_register(server, key))
        assert pool.submit(server.renew, key).result(timeout=5) == ["a"]
        assert all(change.result() == 503 for change in changes if change.done())
    statuses = [change.result() for change in changes]
    assert set(statuses) == {200, 503} and statuses.count(200) >= 768 * 3 // 4, statuses
    assert server.listed() == (1, ["a"])

    # The first of these holds renewals up as they sign in, and the second after that.
    for table in ["st_key", "heartbeat"]:
        with left_open(f"lock table {table}"):
            renewals = gather(pool, lambda _: try_to_renew(server, key))
            assert pool.submit(server.listed).result(timeout=5) == (1, ["a"])
            resolving = pool.submit(server.call, "GET", "/services/web/resolve")
            assert resolving.result(timeout=5)["host"] == "a"

        statuses = [renewal.result() for renewal in renewals]
        assert set(statuses) == {200, 503} and statuses.count(200) >= 768 * 7 // 8, statuses
        assert server.renew(key) == ["a"]
