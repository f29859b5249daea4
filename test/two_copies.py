#!/usr/bin/env python3
"""Machines come and go through two copies of the server, while resolvers poll both."""
import itertools
from concurrent.futures import ThreadPoolExecutor

from harness import running


def come_and_go(servers, host, key):
    """Returns each change as (version, host, weight). A deregistration's weight is None."""
    path, changes = f"/services/web/targets/{host}/80", []
    for weight in range(25):
        here, there = servers[weight % 2], servers[1 - weight % 2]
        version = here.call("PUT", path, {"priority": 0, "weight": weight}, key)["version"]
        changes.append((version, host, weight))
        assert there.call("GET", "/services/web/resolve")["priority"] == 0

        version = here.call("DELETE", path, token=key)["version"]
        changes.append((version, host, None))
        assert there.call("GET", "/services/web/resolve")["host"] != host
        assert there.call("GET", "/zone")["version"] >= version
    return changes


def watch(servers, machines):
    seen = []
    for server in itertools.cycle(servers):
        seen.append(server.call("GET", "/zone"))
        if all(machine.done() for machine in machines):
            return seen


def replay(changes):
    """Returns the hosts and weights that each version has to show."""
    zones, weights = {}, {}
    for version, host, weight in sorted(changes):
        weights[host] = weight
        zones[version] = sorted(item for item in weights.items() if item[1] is not None)
    return zones


with running(0) as first, running(1) as second, ThreadPoolExecutor(12) as pool:
    servers, admin = [first, second], first.log_in()
    second.call("PUT", "/services/web/targets/standby/80", {"priority": 1, "weight": 9}, admin)
    keys = {f"box-{n}": first.add_machine(admin, f"box-{n}", ["web"]) for n in range(6)}

    machines = [pool.submit(come_and_go, servers, host, key) for host, key in keys.items()]
    resolvers = [pool.submit(watch, servers, machines) for _ in range(6)]
    changes = [(1, "standby", 9)] + [change for machine in machines for change in machine.result()]
    assert sorted(change[0] for change in changes) == list(range(1, len(changes) + 1))

    zones = replay(changes)
    for resolver in resolvers:
        versions = [listing["version"] for listing in resolver.result()]
        assert versions == sorted(versions), "a resolver's listing went back in time"
        for listing in resolver.result():
            shown = [(target["host"], target["weight"]) for target in listing["targets"]]
            assert shown == zones[listing["version"]], listing

    for server in servers:
        builds = server.builds()
        assert builds and len(builds) == len(set(builds)), "a listing was built twice"
