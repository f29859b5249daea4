#!/usr/bin/env python3
"""Copies of the server that start at once, each with a new admin, give them all different ranks."""
import contextlib
from concurrent.futures import ThreadPoolExecutor

from harness import PASSWORD, running

NAMES = ["ann", "bea", "cy"]

with contextlib.ExitStack() as stack, ThreadPoolExecutor(len(NAMES)) as pool:
    starts = [running(n, ADMIN_NAME=name) for n, name in enumerate(NAMES)]
    server, *_ = list(pool.map(stack.enter_context, starts))

    admins = [server.call("POST", "/login", {"name": name, "password": PASSWORD}) for name in NAMES]
    first, second, latest = sorted(admins, key=lambda admin: admin["role"])
    for earlier, later in [(first, second), (second, latest)]:
        server.call("DELETE", f"/operators/{later['id']}", token=earlier["token"], status=403)
        server.call("DELETE", f"/operators/{earlier['id']}", token=later["token"], status=204)
