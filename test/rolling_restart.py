#!/usr/bin/env python3
"""Machines move to a copy where registrations are waiting, and only the one that crashed expires.

An argument says how many machines are starting. The default is 100.
"""
import contextlib
import sys
import time

from crowds import Fleet, add_machines, begin_all, registrations
from harness import every_second, left_open, run_alone, running, sleep_until, status_of, within_a_second

STARTING = int(sys.argv[1]) if sys.argv[1:] else 100

run_alone()

with running(1) as b, contextlib.ExitStack() as while_a_runs:
    a = while_a_runs.enter_context(running(0))
    admin = a.log_in()
    a.register(admin, "x")
    steady = add_machines(a, admin, "steady", 51)
    starting = registrations(add_machines(a, admin, "new", STARTING))

    with Fleet(a, steady, lease=15) as fleet:
        with left_open("update target set weight = 2 where host = 'x'"):
            began = time.monotonic()
            backlog = begin_all(b, starting, seconds=2)
            sleep_until(began + 3)
            fleet.server = b
            fleet.crash("steady-50")
            while_a_runs.close()
            with every_second(lambda: within_a_second(b.listed)):
                sleep_until(began + 25)

        time.sleep(5)
        left = {host for host in b.listed()[1] if host in steady}

    fleet.check_renewals(b, seconds=1)
    assert left == set(steady) - {"steady-50"}, sorted(left)
    assert set(map(status_of, backlog)) <= {200, 503}
