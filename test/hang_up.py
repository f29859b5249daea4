#!/usr/bin/env python3
"""A build is finished and kept even if the resolver that set it off hangs up."""
import subprocess
import time

from harness import PSQL, run_sql, running, wait_until


def has_lock(condition):
    return run_sql(f"""
        select count(*) from pg_locks join pg_database on pg_database.oid = database
        where datname = current_database() and relation = 'target'::regclass and {condition}
        """) != "0"


with running() as server:
    # This holds the build up until psql's input is closed.
    with subprocess.Popen(PSQL, stdin=subprocess.PIPE, text=True) as blocker:
        print("begin; lock table target;", file=blocker.stdin, flush=True)
        wait_until(lambda: has_lock("mode = 'AccessExclusiveLock'"), "the lock")
        with server.connect() as impatient:
            impatient.request("GET", "/zone")
            wait_until(lambda: has_lock("not granted"), "the build to begin")
        time.sleep(0.3)  # for the server to notice

    wait_until(server.builds, "the build to end")
    assert server.call("GET", "/zone") == {"version": 0, "targets": []}
    assert server.builds() == [0]
