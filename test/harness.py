"""Starts the built server and talks to it, for the scripts. The test runner sets PROGRAM and PORT."""
import os
import socket
import subprocess
import threading
import time

PORT = int(os.environ["PORT"])
DEPOTS = ["LHR", "BHX", "MAN"]


def token(name):
    return f"{name}-0123456789abcdef"


def stamp(second):
    return time.strftime("%Y-%m-%dT%H:%M:%S.000Z", time.gmtime(1_700_000_000 + second))


def start_server():
    accounts = {
        "DEPOTS": ",".join(f"{name}:{token(name)}" for name in DEPOTS),
        "TRACERS": f"ann:{token('ann')}",
    }
    server = subprocess.Popen(
        [os.environ["PROGRAM"], "--listen", f"127.0.0.1:{PORT}"],
        env={**os.environ, **accounts},
        stdout=subprocess.PIPE,
    )
    assert server.stdout.readline().startswith(b"listening"), "the server didn't start"
    return server


class Client:
    def __init__(self, role, name):
        self.socket = socket.create_connection(("127.0.0.1", PORT), timeout=120)
        self.replies = self.socket.makefile()
        self.send([f"LOGIN {role} {token(name)}"])
        assert self.read() == f"OK {name}"

    def send(self, lines):
        self.socket.sendall("".join(f"{line}\n" for line in lines).encode())

    def read(self):
        return self.replies.readline().rstrip("\n")

    def ask(self, query):
        self.send([query])
        status, detail = self.read().split()
        return [self.read() for _ in range(int(detail))] if status == "OK" else detail

    def ask_briskly(self, query):
        """For a query that should take some tenths of a second."""
        began = time.time()
        reply = self.ask(query)
        assert (took := time.time() - began) < 5, f"{query} took {took:.1f} s"
        print(f"{query} took {took:.2f} s")
        return reply


def report(backlogs, receipt="recorded"):
    """Has every depot send its backlog at once, and waits until all of it is acknowledged."""
    began = time.time()
    clients = {depot: Client("depot", depot) for depot in backlogs}
    for depot, lines in backlogs.items():
        threading.Thread(target=clients[depot].send, args=(lines,), daemon=True).start()
    for depot, lines in backlogs.items():
        for _ in lines:
            assert (reply := clients[depot].read()) == f"OK {receipt}", reply
    print(f"{sum(map(len, backlogs.values()))} scans took {time.time() - began:.1f} s")
