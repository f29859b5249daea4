#!/usr/bin/env python3
"""Machines renew just as two copies expire their targets. A renewal that shows a target saves it."""
import random
import time
from concurrent.futures import ThreadPoolExecutor

from harness import run_sql, running, wait_until

MACHINES = 40
LEASE = 2


def cut_it_fine(servers, host, key):
    """Returns how many times its target was lost."""
    rng, losses = random.Random(host), 0
    heard_at = time.monotonic()
    rng.choice(servers).register(key, host, LEASE)
    for _ in range(6):
        # A target that is found gone has to have had its whole lease.
        time.sleep(LEASE - 0.3)
        is_listed = host in rng.choice(servers).listed()[1]
        assert is_listed or time.monotonic() >= heard_at + LEASE, f"{host} expired early"

        time.sleep(0.3 + rng.uniform(0, 0.6))
        heard_at = time.monotonic()
        if rng.choice(servers).renew(key) != [host]:
            losses += 1
            rng.choice(servers).register(key, host, LEASE)
    return losses


with running(0) as first, running(1) as second, ThreadPoolExecutor(MACHINES) as pool:
    # This holds each expiry open for a while, so that many renewals arrive during one.
    run_sql("""
        create function dawdle() returns trigger language plpgsql as $$
          begin perform pg_sleep(0.1); return null; end $$;
        create trigger dawdle after delete on target for each statement execute function dawdle()""")

    admin = first.log_in()
    keys = {f"box-{n}": first.add_machine(admin, f"box-{n}", ["web"]) for n in range(MACHINES)}
    losses = sum(pool.map(lambda host: cut_it_fine([first, second], host, keys[host]), keys))
    print(f"{losses} of {6 * MACHINES} renewals came too late")
    assert 0 < losses < 6 * MACHINES

    wait_until(lambda: first.listed()[1] == [], "the last targets to expire")
    version = first.listed()[0]
    time.sleep(1.5)
    assert second.listed() == (version, [])
    assert len(first.expiries() + second.expiries()) == losses + MACHINES
