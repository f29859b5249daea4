#!/usr/bin/env python3
"""Machines move to a copy that has 5,000 registrations to get through, in a zone of 90,000 targets.

This takes about two minutes, so the gate doesn't run it. Run it as fleet.py says.
"""
import contextlib

from crowds import Fleet, add_machines, begin_all, registrations
from harness import running, status_of
from zones import add_short_targets

with running(1) as b, contextlib.ExitStack() as while_a_runs:
    a = while_a_runs.enter_context(running(0))
    add_short_targets(90_000)
    admin = a.log_in()
    steady = add_machines(a, admin, "steady", 50)
    unsent = registrations(add_machines(a, admin, "new", 500))

    with Fleet(a, steady, lease=15) as fleet:
        while unsent:
            backlog = begin_all(b, unsent, seconds=5)
            fleet.server = b
            while_a_runs.close()
            statuses = list(map(status_of, backlog))
            print(f"{statuses.count(200)} of {len(unsent)} registrations were accepted")
            assert set(statuses) <= {200, 503} and 200 in statuses, set(statuses)
            unsent = [request for request, status in zip(unsent, statuses) if status == 503]
        hosts = b.listed()[1]

    fleet.check_renewals(b, seconds=5)
    assert len(hosts) == 95_050 and set(steady) <= set(hosts)
    print(f"the slowest renewal took {max(renewal.took for renewal in fleet.renewals):.3f} s")
