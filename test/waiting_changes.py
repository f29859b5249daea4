#!/usr/bin/env python3
"""Polls are answered while a crowd of changes waits behind a transaction that's open in psql."""
import time
from concurrent.futures import ThreadPoolExecutor

from harness import left_open, run_sql, running, wait_until

MACHINES = 200
REWEIGH = "update target set weight = 9 where host = 'a'"


def path_of(host):
    return f"/services/web/targets/{host}/1"


def ranking(weight):
    return {"priority": 0, "weight": weight}


def wait_for_queue():
    waiters = """
        select count(*) from pg_stat_activity
        where datname = current_database() and wait_event_type = 'Lock'"""
    wait_until(lambda: int(run_sql(waiters)) >= 10, "the changes to queue")
    time.sleep(1)  # for the rest to arrive


def shown(listing):
    return listing["version"], {target["host"]: target["weight"] for target in listing["targets"]}


with running() as server, ThreadPoolExecutor(MACHINES + 100) as pool:
    admin = server.log_in()
    server.call("PUT", path_of("a"), ranking(1), admin)
    hosts = [f"box-{n}" for n in range(MACHINES)]
    keys = {host: server.add_machine(admin, host, ["web"]) for host in hosts}
    for host in hosts:
        server.call("PUT", path_of(host), ranking(1), keys[host])

    with left_open(REWEIGH):
        staying, leaving = hosts[::2], hosts[1::2]
        changes = [pool.submit(server.call, "PUT", path_of(h), ranking(2), keys[h]) for h in staying]
        changes += [pool.submit(server.call, "DELETE", path_of(h), token=keys[h]) for h in leaving]
        wait_for_queue()
        for listing in pool.map(lambda _: server.call("GET", "/zone"), range(100), timeout=10):
            assert shown(listing) == (201, dict.fromkeys(["a"] + hosts, 1))
        assert server.builds() == [201]
        assert not any(change.done() for change in changes)

    assert sorted(change.result()["version"] for change in changes) == list(range(202, 402))
    assert shown(server.call("GET", "/zone")) == (401, {"a": 1, **dict.fromkeys(staying, 2)})
