#!/usr/bin/env python3
"""Leases start afresh after the only copy was stopped, but not if another copy kept serving."""
import time

from harness import every_second, running, sleep_until

with running(1) as steady:
    with running(0) as restarted:
        admin = restarted.log_in()
        one, two = (restarted.add_machine(admin, name, ["web"]) for name in ["one", "two"])
        assert restarted.register(one, "a", 4) == 1
        began = time.monotonic()
        sleep_until(began + 3)
    assert restarted.expiries() == []

    with running(0) as restarted:
        for moment in [6.5, 11.5]:
            sleep_until(began + moment)
            assert restarted.listed() == steady.listed() == (2, [])
    assert restarted.expiries() + steady.expiries() == ["service web host a port 1 machine one"]

    assert [steady.register(one, "a", 4), steady.register(two, "b", 4)] == [3, 4]

time.sleep(10)
with running(0) as server:
    back = time.monotonic()
    sleep_until(back + 2)
    assert server.listed() == (4, ["a", "b"])
    with every_second(lambda: server.renew(one)):
        sleep_until(back + 7)
        assert server.listed() == (5, ["a"])
