"""Starts the built server, and talks to it, for the scripts in test/ and slow/.

The test runner sets PROGRAM and PORT, and starts each script in an empty folder.
"""
import os
import socket
import subprocess
import time
from contextlib import contextmanager
from pathlib import Path

PROJECT = Path(__file__).resolve().parents[2]
PROGRAM = os.environ.get("PROGRAM", PROJECT / "tmp/main")
PORT = int(os.environ.get("PORT", 0))  # With 0, the system picks a free one.
TOKEN = os.urandom(16).hex()
EXAMPLE_BANK = (PROJECT / "example/bank.txt").read_text().splitlines()


def environment(**settings):
    """Returns the variables for a server or a client. A setting of None is left out."""
    merged = {**os.environ, "TEACHER_TOKEN": TOKEN, "LC_ALL": "C.UTF-8", **settings}
    return {name: value for name, value in merged.items() if value is not None}


def command(port=PORT):
    return [PROGRAM, "--listen", f"127.0.0.1:{port}"]


class Server(subprocess.Popen):
    def __init__(self, folder, stderr, settings):
        super().__init__(
            command(), cwd=folder, env=environment(**settings), stdout=subprocess.PIPE,
            stderr=stderr, umask=0,  # The server has to keep its files private by itself.
        )

    def wait_until_listening(self):
        line = self.stdout.readline()
        assert line.startswith(b"listening"), "the server didn't start"
        self.port = int(line.rsplit(b":", 1)[1])

    def crash(self):
        self.kill()
        self.wait()

    def stop(self):
        self.terminate()
        assert self.wait(timeout=30) == 0, "the server didn't stop cleanly"


@contextmanager
def running_server(folder=".", stderr=None, **settings):
    """Runs a server on folder/data. Whatever it was used for, its files then have to be private."""
    server = Server(folder, stderr, settings)
    try:
        server.wait_until_listening()
        yield server
    finally:
        server.crash()
    check_is_private(Path(folder, "data"))


def check_is_private(data):
    paths = [data, *data.rglob("*")]
    assert len(paths) > 1, "nothing was saved"
    for path in paths:
        assert path.stat().st_mode & 0o077 == 0, f"other users can get at {path}"


def read_reply(stream):
    """Returns the lines of the next reply, beginning with its OK or ERR."""
    lines = [stream.readline()]
    if lines[0].startswith(b"OK "):
        lines += [stream.readline() for _ in range(int(lines[0][3:]))]
    assert lines[-1].endswith(b"\n"), "the reply was cut short"
    return [line.decode().removesuffix("\n") for line in lines]


class Teacher:
    """A connection that has signed in."""

    def __init__(self, server):
        connection = socket.create_connection(("127.0.0.1", server.port), timeout=60)
        self.stream = connection.makefile("rwb")
        assert self.send(f"AUTH {TOKEN}") == ["OK 0"]

    def send(self, request):
        self.stream.write(f"{request}\n".encode())
        self.stream.flush()
        return read_reply(self.stream)

    def ask(self, request):
        """Returns the lines after the OK of a request that has to succeed."""
        status, *lines = self.send(request)
        assert status.startswith("OK "), f"{request[:60]} gave {status!r}"
        return lines

    def ask_all(self, requests):
        for request in requests:
            self.ask(request)

    def timed(self, request, under_seconds=None):
        began = time.monotonic()
        lines = self.ask(request)
        took = time.monotonic() - began
        print(f"{took:.2f} s for {request[:20]}", flush=True)
        assert under_seconds is None or took < under_seconds, f"{request[:20]} was too slow"
        return lines
