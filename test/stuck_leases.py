#!/usr/bin/env python3
"""A transaction that's left open in psql delays no renewal, and so costs no machine its targets."""
import contextlib
import time
from concurrent.futures import ThreadPoolExecutor

from harness import every_second, left_open, running, sleep_until, within_a_second

OTHERS = 200


def renew(server, key, host):
    assert within_a_second(server.renew, key) == [host]


def look(server):
    assert within_a_second(server.listed) == (2, ["a", "b"])
    assert within_a_second(server.call, "GET", "/services/web/resolve")["host"] in ["a", "b"]


with running() as server, ThreadPoolExecutor(OTHERS) as pool, contextlib.ExitStack() as renewing:
    admin = server.log_in()
    one, two = (server.add_machine(admin, name, ["web"]) for name in ["one", "two"])
    others = {f"box-{n}": server.add_machine(admin, f"box-{n}", ["web"]) for n in range(OTHERS)}
    assert [server.register(one, "a", 3), server.register(two, "b", 3)] == [1, 2]
    renewing.enter_context(every_second(lambda: renew(server, one, "a")))
    renew(server, two, "b")

    with left_open("update target set weight = 9 where host = 'a'"), every_second(lambda: look(server)):
        began = time.monotonic()
        changes = [pool.submit(server.register, key, host) for host, key in others.items()]
        sleep_until(began + 8)
        renewing.enter_context(every_second(lambda: renew(server, two, "b")))
        sleep_until(began + 12)
        assert not any(change.done() for change in changes)

    assert sorted(change.result() for change in changes) == list(range(3, 203))
    time.sleep(3)
    assert server.listed() == (202, sorted(["a", "b", *others]))
    assert server.expiries() == []
