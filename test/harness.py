"""Starts and calls the built server, for the scripts beside this file."""
import contextlib
import fcntl
import http.client
import json
import os
import subprocess
import threading
import time
from concurrent.futures import ThreadPoolExecutor

PASSWORD = "the admin's password for tests"
PSQL = ["psql", "-qAtX", "-v", "ON_ERROR_STOP=1", os.environ["DATABASE_URL"]]

# The scripts run side by side, and each holds this until it ends.
TURN = open(__file__)
fcntl.flock(TURN, fcntl.LOCK_SH)


def run_alone():
    """Waits until no other script is running, and keeps them from starting."""
    fcntl.flock(TURN, fcntl.LOCK_EX)


def run_sql(statement):
    return subprocess.check_output(PSQL + ["-c", statement], text=True).strip()


@contextlib.contextmanager
def left_open(change):
    """Keeps a transaction with `change` in it open in psql, and then rolls it back."""
    with subprocess.Popen(PSQL, stdin=subprocess.PIPE, stdout=subprocess.PIPE, text=True) as psql:
        print(f"begin; {change}; select 'open';", file=psql.stdin, flush=True)
        assert "open\n" in psql.stdout, change  # This skips any rows that `change` prints.
        yield


def wait_until(is_done, what):
    deadline = time.monotonic() + 60
    while not is_done():
        assert time.monotonic() < deadline, f"gave up waiting for {what}"
        time.sleep(0.05)


def reply_to(connection):
    with contextlib.closing(connection):
        response = connection.getresponse()
        return response, response.read()


def status_of(connection):
    return reply_to(connection)[0].status


class Server:
    def __init__(self, port):
        self.port = port
        self.log_path = f"server-{port}.log"
        self.pid = None

    def begin(self, method, path, body=None, token=None, headers=(), timeout=60):
        """Sends a request with `body` as JSON, and returns the connection that its reply will come on."""
        headers = dict(headers)
        if token:
            headers["authorization"] = f"Bearer {token}"
        if body is not None:
            headers["content-type"] = "application/json"
            body = json.dumps(body).encode()
        connection = http.client.HTTPConnection("127.0.0.1", self.port, timeout=timeout)
        connection.request(method, path, body, headers)
        return connection

    def send(self, *request, **options):
        """Takes what `begin` does, and returns the response and its bytes."""
        return reply_to(self.begin(*request, **options))

    def status(self, *request, **options):
        """Takes what `begin` does, and returns the reply's status."""
        return status_of(self.begin(*request, **options))

    def call(self, method, path, body=None, token=None, status=200):
        """Sends and returns JSON, and checks the status."""
        response, data = self.send(method, path, body, token)
        assert response.status == status, (method, path, response.status, data)
        return json.loads(data) if data else None

    def is_up(self):
        try:
            return self.status("GET", "/healthz") == 200
        except ConnectionError:
            return False

    def log_in(self):
        return self.call("POST", "/login", {"name": "admin", "password": PASSWORD})["token"]

    def add_machine(self, token, name, services):
        """Returns the machine's key."""
        self.call("PUT", f"/machines/{name}", {"services": services}, token, 204)
        return self.call("POST", f"/machines/{name}/key", {"password": PASSWORD}, token, 201)["key"]

    def register(self, key, host, lease=None):
        """Registers port 1 of `host` for the service web, and returns the version."""
        body = {"priority": 0, "weight": 1, "lease": lease}
        return self.call("PUT", f"/services/web/targets/{host}/1", body, key)["version"]

    def renew(self, key):
        """Returns the hosts that the machine still has."""
        return [target["host"] for target in self.call("POST", "/renew", token=key)["targets"]]

    def listed(self):
        """Returns the listing's version and hosts."""
        listing = self.call("GET", "/zone")
        return listing["version"], [target["host"] for target in listing["targets"]]

    def expiries(self):
        """Returns what this server has logged of each expiry."""
        with open(self.log_path) as log:
            parts = [line.rstrip().partition("lease expired: ")[2] for line in log]
        return [part for part in parts if part]

    def cpu_ticks(self):
        """Returns the CPU time that this server has used, in the kernel and outside it."""
        with open(f"/proc/{self.pid}/stat") as stat:
            fields = stat.read().rpartition(")")[2].split()
        return int(fields[11]) + int(fields[12])

    def builds(self):
        """Returns the version of each listing that this server has built."""
        with open(self.log_path) as log:
            parts = [line.partition("built the listing of version ")[2] for line in log]
        return [int(part.split()[0]) for part in parts if part]


@contextlib.contextmanager
def running(port_offset=0, **extra):
    server = Server(int(os.environ["PORT"]) + port_offset)
    settings = dict(os.environ, PORT=str(server.port), ADMIN_NAME="admin", ADMIN_PASSWORD=PASSWORD)
    settings.update(extra)
    with open(server.log_path, "w") as log:
        process = subprocess.Popen([os.environ["PROGRAM"]], env=settings, stdout=log, stderr=log)
    server.pid = process.pid
    try:
        wait_until(server.is_up, "the server to start")
        yield server
    except BaseException:
        with open(server.log_path) as log:
            print("".join(log.readlines()[-20:]))
        raise
    finally:
        process.terminate()
        process.wait()


def sleep_until(moment):
    time.sleep(max(0, moment - time.monotonic()))


@contextlib.contextmanager
def every_second(action):
    """Repeats `action` in a thread, and passes on any failure at the end."""
    stop = threading.Event()

    def repeat():
        due = time.monotonic()
        while not stop.wait(max(0, due - time.monotonic())):
            action()
            due += 1

    with ThreadPoolExecutor(1) as pool:
        repeating = pool.submit(repeat)
        try:
            yield
        finally:
            stop.set()
        repeating.result()


def within_a_second(call, *args, **options):
    began = time.monotonic()
    answer = call(*args, **options)
    assert time.monotonic() - began < 1, (args, time.monotonic() - began)
    return answer
