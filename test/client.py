"""What the scripts share: the built server, and a client for it."""
import contextlib
import json
import os
import socket
import subprocess

ADDRESS = ("127.0.0.1", int(os.environ["PORT"]))
MAX_REQUEST_SIZE = 16 << 20


@contextlib.contextmanager
def running_server(**environment):
    server = subprocess.Popen([os.environ["PROGRAM"], "--listen", "%s:%d" % ADDRESS],
                              stdout=subprocess.PIPE, env={**os.environ, **environment})
    try:
        assert server.stdout.readline().startswith(b"listening on")
        yield server
    finally:
        server.kill()


def encode(request):
    return json.dumps(request, separators=(",", ":")).encode()


class Client:
    def __init__(self):
        self.socket = socket.create_connection(ADDRESS, timeout=100)
        self.lines = self.socket.makefile("rb")

    def send(self, call, id=1, **fields):
        self.socket.sendall(encode({"id": id, "call": call, **fields}) + b"\n")

    def send_largest(self, call, **fields):
        line = encode({"id": 1, "call": call, **fields})
        assert 0.9 * MAX_REQUEST_SIZE < len(line) <= MAX_REQUEST_SIZE, len(line)
        self.socket.sendall(line.ljust(MAX_REQUEST_SIZE) + b"\n")

    def reply(self):
        """Reads up to the end of a call."""
        events = []
        while not events or events[-1]["event"] not in ("done", "error"):
            events.append(json.loads(self.lines.readline()))
        return events

    def result(self):
        *events, last = self.reply()
        assert last["event"] == "done", last
        return events

    def call(self, call, **fields):
        self.send(call, **fields)
        return self.result()
