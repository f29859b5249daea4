#!/usr/bin/env python3
"""A build is finished and kept even if the resolver that set it off hangs up."""
import time

from harness import left_open, run_sql, running, wait_until


def is_build_waiting():
    return run_sql("""
        select count(*) from pg_locks join pg_database on pg_database.oid = database
        where datname = current_database() and relation = 'target'::regclass and not granted
        """) != "0"


with running() as server:
    with left_open("lock table target"):
        impatient = server.begin("GET", "/zone")
        wait_until(is_build_waiting, "the build to begin")
        impatient.close()
        time.sleep(0.3)  # for the server to notice

    wait_until(server.builds, "the build to end")
    assert server.call("GET", "/zone") == {"version": 0, "targets": []}
    assert server.builds() == [0]
