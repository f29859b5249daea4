"""Starts and calls the built server, for the scripts beside this file."""
import contextlib
import http.client
import json
import os
import subprocess
import time

PASSWORD = "the admin's password for tests"
PSQL = ["psql", "-qAtX", "-v", "ON_ERROR_STOP=1", os.environ["DATABASE_URL"]]


def run_sql(statement):
    return subprocess.check_output(PSQL + ["-c", statement], text=True).strip()


@contextlib.contextmanager
def left_open(change):
    """Keeps a transaction with `change` in it open in psql, and then rolls it back."""
    with subprocess.Popen(PSQL, stdin=subprocess.PIPE, stdout=subprocess.PIPE, text=True) as psql:
        print(f"begin; {change}; select 'open';", file=psql.stdin, flush=True)
        assert psql.stdout.readline() == "open\n"
        yield


def wait_until(is_done, what):
    deadline = time.monotonic() + 60
    while not is_done():
        assert time.monotonic() < deadline, f"gave up waiting for {what}"
        time.sleep(0.05)


class Server:
    def __init__(self, port):
        self.port = port
        self.log_path = f"server-{port}.log"
        self.pid = None

    def connect(self):
        return contextlib.closing(http.client.HTTPConnection("127.0.0.1", self.port, timeout=60))

    def send(self, method, path, body=None, headers=None):
        """Returns the response and its bytes."""
        with self.connect() as connection:
            connection.request(method, path, body, headers or {})
            response = connection.getresponse()
            return response, response.read()

    def call(self, method, path, body=None, token=None, status=200):
        """Sends and returns JSON, and checks the status."""
        headers = {"content-type": "application/json"}
        if token:
            headers["authorization"] = f"Bearer {token}"
        response, data = self.send(method, path, body and json.dumps(body), headers)
        assert response.status == status, (method, path, response.status, data)
        return json.loads(data) if data else None

    def is_up(self):
        try:
            return self.send("GET", "/healthz")[0].status == 200
        except ConnectionError:
            return False

    def log_in(self):
        return self.call("POST", "/login", {"name": "admin", "password": PASSWORD})["token"]

    def add_machine(self, token, name, services):
        """Returns the machine's key."""
        self.call("PUT", f"/machines/{name}", {"services": services}, token, 204)
        return self.call("POST", f"/machines/{name}/key", {"password": PASSWORD}, token, 201)["key"]

    def expiries(self):
        """Returns what this server has logged of each expiry."""
        with open(self.log_path) as log:
            parts = [line.rstrip().partition("lease expired: ")[2] for line in log]
        return [part for part in parts if part]

    def cpu_ticks(self):
        """Returns the CPU time that this server has used, in the kernel and outside it."""
        with open(f"/proc/{self.pid}/stat") as stat:
            fields = stat.read().rpartition(")")[2].split()
        return int(fields[11]) + int(fields[12])

    def builds(self):
        """Returns the version of each listing that this server has built."""
        with open(self.log_path) as log:
            parts = [line.partition("built the listing of version ")[2] for line in log]
        return [int(part.split()[0]) for part in parts if part]


@contextlib.contextmanager
def running(port_offset=0, **extra):
    server = Server(int(os.environ["PORT"]) + port_offset)
    settings = dict(os.environ, PORT=str(server.port), ADMIN_NAME="admin", ADMIN_PASSWORD=PASSWORD)
    settings.update(extra)
    with open(server.log_path, "w") as log:
        process = subprocess.Popen([os.environ["PROGRAM"]], env=settings, stdout=log, stderr=log)
    server.pid = process.pid
    try:
        wait_until(server.is_up, "the server to start")
        yield server
    except BaseException:
        with open(server.log_path) as log:
            print("".join(log.readlines()[-20:]))
        raise
    finally:
        process.terminate()
        process.wait()
