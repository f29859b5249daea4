#!/usr/bin/env python3
"""The most targets that the limits allow, all with the longest names, run out at the same moment."""
import time

from harness import run_sql, running, wait_until
from zones import add_longest_targets, long_name, long_name_in_sql

MEMORY = "512M"  # This is too little to delete them all at once.

with running(STET_MEMORY=MEMORY) as server:
    admin = server.log_in()
    name = long_name(0)
    key = server.add_machine(admin, name, [])
    run_sql(f"""
        insert into machine (name, services)
        select {long_name_in_sql("n")}, '{{}}' from generate_series(1, 99) n""")
    add_longest_targets(100_000, machine_id="(n + 999) / 1000")  # Their ids are 1 to 100.
    run_sql("insert into lease select service, host, port, machine_id, 86400, now() from target")

    renewed = server.call("POST", "/renew", token=key)["targets"]
    assert len(renewed) == 1000 and all(target["lease"] == 86400 for target in renewed)
    watched = server.call("GET", f"/machines/{name}/targets", token=admin)["targets"]
    assert all(86340 < target.pop("seconds_left") <= 86400 for target in watched)
    assert watched == renewed

    # Every machine but that one has been quiet for its whole lease.
    run_sql("""
        update lease set seconds = 2
        where machine_id in (select machine_id from heartbeat where renewed_at is null)""")
    began = time.monotonic()
    wait_until(lambda: run_sql("select count(*) from target") == "1000", "the targets to expire")
    print(f"they took {time.monotonic() - began:.1f} s to expire")

    wait_until(lambda: len(server.expiries()) >= 99_000, "the log")
    assert len(server.expiries()) == len(set(server.expiries())) == 99_000
    assert server.call("POST", "/renew", token=key)["targets"] == renewed
    assert len(server.call("GET", "/zone")["targets"]) == 1000
