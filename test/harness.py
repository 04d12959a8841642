"""Starts the built server and talks to it, for the scripts. The test runner sets PROGRAM and PORT."""
import os
import pathlib
import socket
import subprocess
import tarfile
import threading
import time

PORT = int(os.environ["PORT"])
DEPOTS = ["LHR", "BHX", "MAN"]


def token(name):
    return f"{name}-0123456789abcdef"


def stamp(second):
    return time.strftime("%Y-%m-%dT%H:%M:%S.000Z", time.gmtime(1_700_000_000 + second))


def at(clock):
    """A time such as 10:30, on the day of the scans in both archives of old data."""
    return f"2026-05-04T{clock}:00.000Z"


def is_lost(n):
    """Whether parcel number n is the one in a hundred that never comes out."""
    return n % 100 == 7


class Server:
    """Runs for the length of a `with` block, on no data or on that of an archive in this folder."""

    def __init__(self, archive=None):
        if archive:
            with tarfile.open(pathlib.Path(__file__).with_name(archive)) as old_data:
                old_data.extractall("data")

    def __enter__(self):
        self.start()
        return self

    def __exit__(self, *_):
        self.kill()

    def start(self):
        accounts = {
            "DEPOTS": ",".join(f"{name}:{token(name)}" for name in DEPOTS),
            "TRACERS": f"ann:{token('ann')}",
        }
        self.process = subprocess.Popen(
            [os.environ["PROGRAM"], "--listen", f"127.0.0.1:{PORT}"],
            env={**os.environ, **accounts},
            stdout=subprocess.PIPE,
        )
        assert self.process.stdout.readline().startswith(b"listening"), "the server didn't start"

    def stop(self):
        self.process.terminate()
        assert self.process.wait(timeout=30) == 0, "the server didn't stop cleanly"

    def kill(self):
        self.process.kill()
        self.process.wait()


class Client:
    def __init__(self, role, name):
        self.socket = socket.create_connection(("127.0.0.1", PORT), timeout=120)
        self.replies = self.socket.makefile()
        self.send([f"LOGIN {role} {token(name)}"])
        assert self.read() == f"OK {name}"

    def send(self, lines):
        self.socket.sendall("".join(f"{line}\n" for line in lines).encode())

    def read(self):
        return self.replies.readline().rstrip("\n")

    def ask(self, query):
        self.send([query])
        status, detail = self.read().split()
        return [self.read() for _ in range(int(detail))] if status == "OK" else detail

    def ask_briskly(self, query):
        """For a query that should take some tenths of a second."""
        began = time.time()
        reply = self.ask(query)
        assert (took := time.time() - began) < 5, f"{query} took {took:.1f} s"
        print(f"{query} took {took:.2f} s")
        return reply


def report(backlogs, receipt="recorded"):
    """Has every depot send its backlog at once, and waits until all of it is acknowledged."""
    began = time.time()
    clients = {depot: Client("depot", depot) for depot in backlogs}
    for depot, lines in backlogs.items():
        threading.Thread(target=clients[depot].send, args=(lines,), daemon=True).start()
    for depot, lines in backlogs.items():
        for _ in lines:
            assert (reply := clients[depot].read()) == f"OK {receipt}", reply
    print(f"{sum(map(len, backlogs.values()))} scans took {time.time() - began:.1f} s")
