"""Stands between a copy of the server and its database, for the scripts beside this file."""
import contextlib
import os
import socket
import threading
import time
import urllib.parse


class Relay:
    """Passes connections on to the database. `url` is what to give a copy as its DATABASE_URL."""

    def __init__(self):
        direct = urllib.parse.urlsplit(os.environ["DATABASE_URL"])
        self.database = direct.hostname, direct.port
        self.listener = socket.create_server(("127.0.0.1", 0))
        user = direct.netloc.rpartition("@")[0]
        self.url = direct._replace(netloc=f"{user}@127.0.0.1:{self.listener.getsockname()[1]}").geturl()
        self.lock = threading.Lock()
        self.open, self.silent = {}, set()  # `open` has the database's side for each of the copy's.
        self.back_at = 0
        threading.Thread(target=self.accept, daemon=True).start()

    def fail_over(self, seconds):
        """Silences the open connections for good, and closes new ones for that long. Returns when that ends."""
        with self.lock:
            self.back_at = time.monotonic() + seconds
            self.silent.update(self.open)
            for database in self.open.values():
                hang_up(database)
            self.open.clear()
        return self.back_at

    def accept(self):
        while True:
            copy, _ = self.listener.accept()
            with self.lock:
                if time.monotonic() < self.back_at:
                    copy.close()
                    continue
                database = self.open[copy] = socket.create_connection(self.database)
            for source, sink in [(copy, database), (database, copy)]:
                sink.setsockopt(socket.IPPROTO_TCP, socket.TCP_NODELAY, 1)
                threading.Thread(target=self.pass_on, args=[source, sink], daemon=True).start()

    def pass_on(self, source, sink):
        with contextlib.suppress(OSError):
            while data := source.recv(65536):
                sink.sendall(data)
        if sink not in self.silent:
            hang_up(sink)


def hang_up(connection):
    with contextlib.suppress(OSError):
        connection.shutdown(socket.SHUT_RDWR)
