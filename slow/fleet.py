#!/usr/bin/env python3
"""500 machines renew once a second in a zone of 90,000 targets, and then half of them go quiet.

This takes about two minutes, so the gate doesn't run it. After `stet build`, in an empty folder:

    PROGRAM=$PROJECT/tmp/main PORT=8080 PYTHONPATH=$PROJECT/test DATA=data \\
        $PROJECT/kit/bin/with-database $PROJECT/slow/fleet.py
"""
import contextlib
import threading
import time
from concurrent.futures import ThreadPoolExecutor

from harness import every_second, running
from zones import add_short_targets

NAMES = [f"box-{n}" for n in range(500)]
times = []


def hosts_of(name):
    return [f"{name}.h{n}" for n in range(10)]


def renew(server, key):
    began = time.monotonic()
    server.renew(key)
    times.append(time.monotonic() - began)


def run_machine(server, name, key, registered, quiet):
    first, *rest = hosts_of(name)
    server.register(key, first, 5)
    with every_second(lambda: renew(server, key)):
        for host in rest:
            server.register(key, host, 5)
        registered.wait()
        quiet.wait()


with running() as server, ThreadPoolExecutor(len(NAMES)) as pool, contextlib.ExitStack() as ending:
    add_short_targets(90_000)
    admin = server.log_in()
    keys = [server.add_machine(admin, name, ["web"]) for name in NAMES]

    registered, crash, end = threading.Barrier(len(NAMES) + 1), threading.Event(), threading.Event()
    for release in [registered.abort, crash.set, end.set]:
        ending.callback(release)
    machines = [
        pool.submit(run_machine, server, name, key, registered, crash if n % 2 else end)
        for n, (name, key) in enumerate(zip(NAMES, keys))
    ]

    registered.wait(timeout=600)
    time.sleep(20)
    assert server.listed()[0] == 5001 and server.expiries() == []

    crash.set()
    time.sleep(8)
    hosts = server.listed()[1]
    assert len(hosts) == 92_500 and len(server.expiries()) == 2500
    assert set(hosts) >= {host for name in NAMES[::2] for host in hosts_of(name)}

    end.set()
    for machine in machines:
        machine.result()
    times.sort()
    print(f"{len(times)} renewals: median {times[len(times) // 2]:.3f} s, slowest {times[-1]:.3f} s")
