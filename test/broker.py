"""Starts the built broker and talks to it. The test runner sets PROGRAM and PORT."""
import contextlib
import os
import resource
import socket
import subprocess
import tempfile
import time

PORT = int(os.environ["PORT"])


class Client:
    def __init__(self, small_buffers=False):
        self.socket = socket.socket()
        if small_buffers:  # so that the broker soon has to wait for it, if it stops reading
            self.socket.setsockopt(socket.SOL_SOCKET, socket.SO_RCVBUF, 2048)
            self.socket.setsockopt(socket.IPPROTO_TCP, socket.TCP_MAXSEG, 536)
        self.socket.settimeout(60)
        self.socket.connect(("127.0.0.1", PORT))
        self.input = self.socket.makefile()

    def close(self):
        self.input.close()
        self.socket.close()

    def line(self):
        return self.input.readline().rstrip("\n")

    def send(self, *lines):
        self.socket.sendall("".join(f"{line}\n" for line in lines).encode())

    def lines_after(self, status):
        """Reads the rest of a reply, which has to be OK."""
        assert status.startswith("OK "), status
        return [self.line() for _ in range(int(status[3:]))]

    def status(self):
        """Reads a reply, and returns just its first line."""
        status = self.line()
        if status.startswith("OK "):
            self.lines_after(status)
        return status

    def try_request(self, *lines):
        """Returns the reply's first line, whether or not it's OK."""
        self.send(*lines)
        return self.status()

    def request(self, *lines):
        """Returns the lines that follow OK."""
        self.send(*lines)
        return self.lines_after(self.line())

    def timed(self, label, *lines):
        began = time.monotonic()
        reply = self.request(*lines)
        print(f"{label}: {len(reply)} lines in {time.monotonic() - began:.2f} s")
        return reply


def start(data="data", max_files=None, megabytes=None, plumbers=("ann", "bo")):
    tokens = ",".join(f"{plumber}:token-for-testing-{plumber}" for plumber in plumbers)
    settings = {"STAFF_TOKENS": "office:token-for-testing-office", "PLUMBER_TOKENS": tokens}
    if megabytes:
        settings["STET_MEMORY"] = f"{megabytes}M"
    command = [os.environ["PROGRAM"], "--listen", f"127.0.0.1:{PORT}", "--data", data]

    def set_limits():
        if max_files:
            resource.setrlimit(resource.RLIMIT_NOFILE, (max_files, max_files))

    return subprocess.Popen(
        command, env=os.environ | settings, stdout=subprocess.PIPE, preexec_fn=set_limits
    )


@contextlib.contextmanager
def new_broker(**limits):
    """Gives a running broker that has no buildings, and a connection that's signed in as staff."""
    with tempfile.TemporaryDirectory(dir=".") as data, broker_in(data, **limits) as running:
        yield running


@contextlib.contextmanager
def broker_in(data, **limits):
    """The same, with whatever has been saved in that folder. It's killed at the end, as in a crash."""
    with start(data, **limits) as server:
        try:
            assert server.stdout.readline().startswith(b"listening")
            yield server, signed_in("office")
        finally:
            server.kill()


def signed_in(worker):
    client = Client()
    client.request(f"AUTH token-for-testing-{worker}")
    return client


def peak_megabytes(server):
    with open(f"/proc/{server.pid}/status") as status:
        return next(int(line.split()[1]) for line in status if line.startswith("VmHWM")) / 1024
