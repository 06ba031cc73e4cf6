#!/usr/bin/env python3
"""Runs example/client.sh against the built server."""
import os
import subprocess
from pathlib import Path

PROJECT = Path(__file__).resolve().parent.parent
PORT = os.environ["PORT"]
CLIENT = [PROJECT / "example/client.sh", "127.0.0.1", PORT]
os.environ.update(TEACHER_TOKEN=os.urandom(16).hex(), LC_ALL="C.UTF-8")


def pipe(script):
    return subprocess.run(CLIENT, input=script, capture_output=True, timeout=60)


def is_enrolled(student):
    return f"\nstudent {student}\n".encode() in pipe(b"STUDENTS\n").stdout


def check_misspelled_giveaway():
    ended = pipe(b"STUDENT fay\n\nGIVEAWAY solve aera\nSTUDENT di\n")
    assert ended.stdout == b"OK 0\nERR missing there's no question aera\n", ended
    assert ended.returncode == 1 and b"line 3" in ended.stderr, ended
    assert is_enrolled("fay") and not is_enrolled("di")


server = subprocess.Popen(
    [os.environ["PROGRAM"], "--listen", f"127.0.0.1:{PORT}"], stdout=subprocess.PIPE
)
try:
    assert server.stdout.readline().startswith(b"listening"), "the server didn't start"
    assert pipe((PROJECT / "example/bank.txt").read_bytes()).returncode == 0
    check_misspelled_giveaway()
finally:
    server.kill()
