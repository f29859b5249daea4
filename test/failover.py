#!/usr/bin/env python3
"""The database's connections go silent, and it's away for 6 seconds. Only a crashed machine expires.

The arguments are how many machines renew, how many other copies are idle, and how many times to try.
"""
import contextlib
import sys
import time

from crowds import Fleet, Request, add_machines, begin_all
from harness import run_sql, running, sleep_until, status_of
from relay import Relay

MACHINES, IDLE_COPIES, RUNS = map(int, sys.argv[1:] or [50, 1, 1])

relay = Relay()

with running(DATABASE_URL=relay.url) as server, contextlib.ExitStack() as others:
    for n in range(IDLE_COPIES):
        others.enter_context(running(n + 1, DATABASE_URL=relay.url))
    keys = add_machines(server, server.log_in(), "box", MACHINES + 1)

    for _ in range(RUNS):
        with Fleet(server, keys, lease=8) as fleet:
            # This has the copy open all of its connections, as a busy moment does.
            burst = begin_all(server, [Request("POST", "/renew", None, keys["box-0"])] * 200, seconds=0)
            assert set(map(status_of, burst)) == {200}
            time.sleep(3)

            fleet.crash("box-0")
            back = relay.fail_over(seconds=6)
            sleep_until(back + 5)
            assert int(run_sql("select count(*) from target")) == MACHINES + 1
            sleep_until(back + 30)
            hosts = server.listed()[1]
            assert hosts == sorted(set(keys) - {"box-0"}), f"{len(hosts)} targets are left"
