#!/usr/bin/env python3
"""Times the requests about rolls with 2,000 of the largest tests stored, each for the largest group.

Run it after `stet build`. It takes about seven minutes, so the gate leaves it out.
"""
import os
import socket
import subprocess
import tempfile
import time
from pathlib import Path

PROGRAM = os.environ.get("PROGRAM", Path(__file__).resolve().parent.parent / "tmp/main")
TOKEN = os.urandom(16).hex()
TESTS, TOPICS, TEST_SIZE, GROUP_SIZE = 2_000, 100, 200, 100
too_slow = []


def send_all(requests):
    """Returns the lines of the last reply."""
    for request in requests:
        print(request, file=stream, flush=True)
        status = stream.readline()
        assert status.startswith("OK "), f"{request[:60]} gave {status!r}"
        lines = [stream.readline().rstrip("\n") for _ in range(int(status[3:]))]
    return lines


def timed(request):
    began = time.monotonic()
    lines = send_all([request])
    took = time.monotonic() - began
    print(f"{took:.2f} s for {request[:20]}", flush=True)
    if took >= 1 and not request.startswith("DRAFT"):
        too_slow.append(request[:20])
    return lines


def group(prefix):
    return ",".join(f"{prefix}-student-{number:02}" for number in range(GROUP_SIZE))


def questions(topic):
    return ",".join(f"q{topic}-{number}" for number in range(TEST_SIZE))


def check():
    regulars, visitors, newcomers = group("a"), group("b"), group("c")
    send_all(f"STUDENT {name}" for name in f"{regulars},{visitors},{newcomers}".split(","))
    send_all(
        f"QUESTION {name} t{topic} medium - '{'word ' * 20}{name}?' yes"
        for topic in range(TOPICS)
        for name in questions(topic).split(",")
    )

    # The regulars see the whole bank, and then the last topic over and over. The visitors only have
    # the last test, so there's the most to search when they turn out to have been absent.
    for number in range(1, TESTS + 1):
        topic = min(number, TOPICS) - 1
        students = visitors if number == TESTS else regulars
        send_all([
            f"DRAFT {newcomers[:12]} t{topic}={TEST_SIZE}",
            f"GROUP {number} {students}",
            f"APPROVE {number} {questions(topic)} {students}",
            f"COMMIT {number}",
        ])

    one = regulars.split(",")[0]
    assert timed(f"TESTS {regulars}") == []
    assert len(timed(f"TESTS {newcomers}")) == TESTS
    timed(f"DRAFT {regulars} t0={TEST_SIZE}")
    timed(f"GROUP {TESTS + 1} {regulars}")
    for number, students in [(TESTS, visitors), (TESTS - 1, regulars), (1, regulars)]:
        assert timed(f"ABSENT {number} {students}") == timed(f"ROLL {number}")
    assert send_all([f"SEEN {visitors.split(',')[0]}"]) == []
    assert f"seen q{TOPICS - 1}-0 {TESTS - 2}" in send_all([f"SEEN {one}"])
    assert timed(f"TESTS {regulars}") == [f"test 1 {regulars} {TEST_SIZE} questions"]
    assert timed(f"GIVE {TESTS} {one} {questions(TOPICS - 1)}") == []
    assert not too_slow, f"these took a second or more: {too_slow}"


with tempfile.TemporaryDirectory() as folder:
    server = subprocess.Popen(
        [PROGRAM, "--listen", "127.0.0.1:0"],
        cwd=folder,
        env={**os.environ, "TEACHER_TOKEN": TOKEN},
        stdout=subprocess.PIPE,
        stderr=subprocess.DEVNULL,  # The store logs each of these commits as a large change.
    )
    try:
        port = int(server.stdout.readline().rsplit(b":", 1)[1])
        stream = socket.create_connection(("127.0.0.1", port), timeout=60).makefile("rw")
        send_all([f"AUTH {TOKEN}"])
        check()
    finally:
        server.kill()
        server.wait()
