"""Many machines at once, for the scripts beside this file."""
import resource
import threading
import time
from collections import namedtuple
from concurrent.futures import ThreadPoolExecutor

from harness import sleep_until

_, MAX_FILES = resource.getrlimit(resource.RLIMIT_NOFILE)
resource.setrlimit(resource.RLIMIT_NOFILE, (MAX_FILES, MAX_FILES))

# These are the first arguments of `Server.begin`.
Request = namedtuple("Request", "method path body token")

# `status` is None if there was no reply in time.
Renewal = namedtuple("Renewal", "server took status")


def add_machines(server, admin, prefix, count):
    """Returns the key of each new machine, by its name."""
    names = [f"{prefix}-{n}" for n in range(count)]
    with ThreadPoolExecutor(4) as pool:
        return dict(zip(names, pool.map(lambda name: server.add_machine(admin, name, ["web"]), names)))


def registrations(keys):
    """Returns what these machines send as they start, which is 10 registrations each."""
    ranking = {"priority": 0, "weight": 1}
    return [
        Request("PUT", f"/services/web/targets/{name}/{port}", ranking, key)
        for name, key in keys.items()
        for port in range(1, 11)
    ]


def begin_all(server, requests, seconds):
    """Spreads the requests over that long, ten at a time, and waits for no reply."""
    began, connections = time.monotonic(), []
    for n, request in enumerate(requests):
        if n % 10 == 0:
            sleep_until(began + seconds * n / len(requests))
        connections.append(server.begin(*request, timeout=90))
    return connections


class Fleet:
    """Machines that each register a target at `server`, and renew there as README.md advises."""

    def __init__(self, server, keys, lease):
        self.server, self.keys, self.lease = server, keys, lease
        self.renewals = []
        self.crashes = {name: threading.Event() for name in keys}
        self.threads = []

    def __enter__(self):
        for name, key in self.keys.items():
            self.server.register(key, name, self.lease)
            self.threads.append(threading.Thread(target=self.run, args=[name], daemon=True))
            self.threads[-1].start()
        return self

    def __exit__(self, *_):
        for name in self.keys:
            self.crash(name)
        for thread in self.threads:
            thread.join()

    def crash(self, name):
        self.crashes[name].set()

    def run(self, name):
        # The first pause is shorter, so that the machines' renewals are spread out.
        pause = self.lease / 3 * list(self.keys).index(name) / len(self.keys)
        while not self.crashes[name].wait(pause):
            server, began = self.server, time.monotonic()
            try:
                status = server.status("POST", "/renew", token=self.keys[name], timeout=5)
            except OSError:
                status = None
            self.renewals.append(Renewal(server, time.monotonic() - began, status))
            pause = self.lease / 3

    def check_renewals(self, server, seconds):
        """Checks that there were renewals at `server`, and that each got 200 within `seconds`."""
        there = [renewal for renewal in self.renewals if renewal.server is server]
        late = [renewal[1:] for renewal in there if renewal.status != 200 or renewal.took >= seconds]
        assert there and not late, f"{len(late)} of {len(there)} renewals failed, such as {late[:3]}"
