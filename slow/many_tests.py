#!/usr/bin/env python3
"""Times the requests about rolls with 2,000 of the largest tests stored, each for the largest group.

Run it after `stet build`. It takes about seven minutes, so the gate leaves it out.
"""
import subprocess
import sys
import tempfile
from pathlib import Path

sys.path.insert(0, str(Path(__file__).resolve().parent.parent / "test"))
from support.server import Teacher, running_server

TESTS, TOPICS, TEST_SIZE, GROUP_SIZE = 2_000, 100, 200, 100


def group(prefix):
    return ",".join(f"{prefix}-student-{number:02}" for number in range(GROUP_SIZE))


def questions(topic):
    return ",".join(f"q{topic}-{number}" for number in range(TEST_SIZE))


def check(teacher):
    def quick(request):
        return teacher.timed(request, under_seconds=1)

    regulars, visitors, newcomers = group("a"), group("b"), group("c")
    teacher.ask_all(f"STUDENT {name}" for name in f"{regulars},{visitors},{newcomers}".split(","))
    teacher.ask_all(
        f"QUESTION {name} t{topic} medium - '{'word ' * 20}{name}?' yes"
        for topic in range(TOPICS)
        for name in questions(topic).split(",")
    )

    # The regulars see the whole bank, and then the last topic over and over. The visitors only have
    # the last test, so there's the most to search when they turn out to have been absent.
    for number in range(1, TESTS + 1):
        topic = min(number, TOPICS) - 1
        students = visitors if number == TESTS else regulars
        teacher.ask_all([
            f"DRAFT {newcomers[:12]} t{topic}={TEST_SIZE}",
            f"GROUP {number} {students}",
            f"APPROVE {number} {questions(topic)} {students}",
            f"COMMIT {number}",
        ])

    one = regulars.split(",")[0]
    assert quick(f"TESTS {regulars}") == []
    assert len(quick(f"TESTS {newcomers}")) == TESTS
    teacher.timed(f"DRAFT {regulars} t0={TEST_SIZE}")
    quick(f"GROUP {TESTS + 1} {regulars}")
    for number, students in [(TESTS, visitors), (TESTS - 1, regulars), (1, regulars)]:
        assert quick(f"ABSENT {number} {students}") == quick(f"ROLL {number}")
    assert teacher.ask(f"SEEN {visitors.split(',')[0]}") == []
    assert f"seen q{TOPICS - 1}-0 {TESTS - 2}" in teacher.ask(f"SEEN {one}")
    assert quick(f"TESTS {regulars}") == [f"test 1 {regulars} {TEST_SIZE} questions"]
    assert quick(f"GIVE {TESTS} {one} {questions(TOPICS - 1)}") == []


# The store logs each of these commits as a large change, so its log is discarded.
with tempfile.TemporaryDirectory() as folder:
    with running_server(folder, stderr=subprocess.DEVNULL) as server:
        check(Teacher(server))
