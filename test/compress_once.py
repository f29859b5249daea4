#!/usr/bin/env python3
"""Polls don't compress. This goes by the server's CPU time, so it doesn't rely on what's logged."""
from harness import run_sql, running

POLLS = 200


def cost_of_polls(server, count):
    before = server.cpu_ticks()
    for _ in range(count):
        response, _ = server.send("GET", "/zone", headers={"accept-encoding": "gzip"})
        assert response.status == 200 and response.getheader("content-encoding") == "gzip"
    return server.cpu_ticks() - before


with running() as server:
    # This is slow to compress and quick to send: 14 MB of JSON, which shrinks to under 1 MB.
    run_sql("""
        insert into target (service, host, port, priority, weight)
        select repeat('service.', 30) || n % 10, repeat('host.', 45) || 'n' || n, 80, 0, 1
        from generate_series(1, 25000) n""")

    build = cost_of_polls(server, 1)
    polls = cost_of_polls(server, POLLS)
    print(f"the build took {build} ticks, and {POLLS} polls took {polls}")

    # The polls cost about as much as one build. If each compressed, they'd cost dozens.
    assert polls < 10 * build, (polls, build)
