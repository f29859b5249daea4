#!/usr/bin/env python3
"""A machine's first renewal at a copy is prompt, whichever changes wait there and whatever for.

Each crowd is larger than either of the server's pools of slots. waiting_logins.py has the changes
that need a password.
"""
import contextlib
import time

from crowds import Request, add_machines, begin_all
from harness import left_open, run_alone, run_sql, running, status_of

MEMORY = "256M"  # This allows 512 short requests at once, and 768 long ones.
CROWD = 1200
ROOM = 256 * 9 // 4  # README.md gives this limit.
RANKING = {"priority": 0, "weight": 1}
TARGETS = "update target set weight = 9"


def crowd_of(change):
    """Returns the requests, and the status of one that isn't refused for lack of room."""
    method, path, tokens, body, status = {
        "register": ("PUT", "/services/web/targets/h/{}", busy, RANKING, 200),
        "deregister": ("DELETE", "/services/web/targets/gone/{}", busy, None, 404),
        "override": ("PUT", "/services/web/targets/x/1", [admin], RANKING, 200),
        "enroll": ("PUT", "/machines/new-{}", [admin], {"services": []}, 204),
        "remove": ("DELETE", "/machines/gone-{}", [admin], None, 404),
        "dismiss": ("DELETE", "/operators/gone-{}", [admin], None, 404),
    }[change]
    return [Request(method, path.format(n + 1), body, tokens[n % len(tokens)]) for n in range(CROWD)], status


def is_prompt(server, method, path, token):
    with contextlib.suppress(TimeoutError):
        return server.status(method, path, token=token, timeout=1) == 200


def jam(change, unfinished):
    """Returns how many of the changes were carried out."""
    run_sql("update st_key set used = null")  # so that signing in has to write
    requests, status = crowd_of(change)
    with running(1, STET_MEMORY=MEMORY) as server:
        with left_open(unfinished):
            crowd = begin_all(server, requests, seconds=1)
            time.sleep(0.5)
            for key in newcomers:
                assert is_prompt(server, "POST", "/renew", key), (change, unfinished)
            assert is_prompt(server, "GET", "/zone", admin), (change, unfinished)
        statuses = list(map(status_of, crowd))
    assert set(statuses) <= {status, 503}, (change, unfinished, set(statuses))
    return statuses.count(status)


run_alone()

with running(0) as other:
    admin = other.log_in()
    other.register(admin, "x")
    busy = list(add_machines(other, admin, "busy", 120).values())
    newcomers = list(add_machines(other, admin, "newcomer", 12).values())

for change, unfinished in [
    ("register", TARGETS),
    ("register", f"{TARGETS}; select from st_key for update"),
    ("deregister", "lock table zone, target, lease, machine, st_key in exclusive mode"),
    ("override", TARGETS),
    ("enroll", TARGETS),
    ("remove", "lock table machine in exclusive mode"),
    ("dismiss", "lock table st_member in exclusive mode"),
]:
    assert jam(change, unfinished) >= ROOM, (change, unfinished)

# These hold an operator's changes up before they've even signed in.
for table in ["st_session", "st_member"]:
    assert jam("override", f"lock table {table}") >= 64, table
