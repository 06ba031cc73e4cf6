#!/usr/bin/env python3
"""Runs the built server at its limits: a full bank, and the largest test for the largest group.

It also checks what only a real process shows: that it needs a token of 16 bytes, and keeps its
files private.

The test runner sets PROGRAM and PORT, and starts this in an empty folder.
"""
import os
import random
import socket
import subprocess
import time
from concurrent.futures import ThreadPoolExecutor
from pathlib import Path

TOKEN = os.urandom(16).hex()
PORT = int(os.environ["PORT"])
COMMAND = [os.environ["PROGRAM"], "--listen", f"127.0.0.1:{PORT}"]
BANK_SIZE, TEST_SIZE, GROUP_SIZE, MARKS = 20_000, 200, 100, 5_000
LOADERS = 32  # Writes from several connections share a sync, so the bank loads quickly.


def start_server():
    server = subprocess.Popen(
        COMMAND,
        env={**os.environ, "TEACHER_TOKEN": TOKEN},
        stdout=subprocess.PIPE,
    )
    assert server.stdout.readline().startswith(b"listening"), "the server didn't start"
    return server


class Teacher:
    def __init__(self):
        self.stream = socket.create_connection(("127.0.0.1", PORT), timeout=60).makefile("rwb")
        self.ask(f"AUTH {TOKEN}")

    def status_of(self, request):
        self.stream.write(f"{request}\n".encode())
        self.stream.flush()
        return self.stream.readline().decode()

    def ask(self, request):
        status = self.status_of(request)
        assert status.startswith("OK "), f"{request[:60]} gave {status!r}"
        return [self.stream.readline().decode().rstrip("\n") for _ in range(int(status[3:]))]

    def timed(self, request):
        began = time.monotonic()
        lines = self.ask(request)
        print(f"{time.monotonic() - began:.2f} s for {request[:12]}")
        return lines


def load(requests):
    def load_share(first):
        teacher = Teacher()
        for request in requests[first::LOADERS]:
            teacher.ask(request)

    with ThreadPoolExecutor(LOADERS) as pool:
        list(pool.map(load_share, range(LOADERS)))


def names_in(lines, tag):
    return [line.split()[1] for line in lines if line.startswith(f"{tag} ")]


def question(number, rng):
    # One topic for the whole bank gives the search its largest table.
    passage = f"p{number // 5}" if number < 1_000 else "-"
    difficulty = rng.choice(["easy", "medium", "hard"])
    prompt = f"{'word ' * 40}{number}?"
    return f"QUESTION q{number} all {difficulty} {passage} '{prompt}' B one two three four"


def check_limits():
    rng = random.Random(1)
    students = [f"student-{number}" for number in range(GROUP_SIZE)]
    group = ",".join(students)
    marks = [[f"q{number}" for number in rng.sample(range(BANK_SIZE), 2)] for _ in range(MARKS)]
    load([f"STUDENT {name}" for name in students])
    load([f"PASSAGE p{number} {'x' * 65_000}{number}" for number in range(200)])
    load([question(number, rng) for number in range(BANK_SIZE)])
    load([f"GIVEAWAY {first} {second}" for first, second in marks])

    teacher = Teacher()
    assert teacher.status_of("QUESTION extra all easy - ? !").startswith("ERR full ")
    assert teacher.status_of(f"PASSAGE extra {'x' * 65_000}199").endswith(" passage p199\n")
    copied = question(BANK_SIZE - 1, rng).replace(f"q{BANK_SIZE - 1}", "q0")
    assert teacher.status_of(f"CORRECT {copied}").endswith(f" question q{BANK_SIZE - 1}\n")
    assert len(teacher.timed("QUESTIONS")) == BANK_SIZE

    given = set()
    for number in (1, 2, 3):
        draft = teacher.timed(f"DRAFT {group} all={TEST_SIZE} easy=20,medium=80,hard=100")
        assert draft[1] == "difficulty easy=20,medium=80,hard=100 wanted easy=20,medium=80,hard=100"
        teacher.timed(f"REPLACE {number} {names_in(draft, 'question')[0]}")
        teacher.timed("NEXT")
        picked = set(names_in(teacher.timed("TAKE 2"), "question"))
        assert len(picked) == TEST_SIZE and not picked & given
        assert not any(first in picked and second in picked for first, second in marks)
        teacher.timed(f"APPROVE {number} {','.join(picked)} {group}")
        paper = teacher.timed(f"COMMIT {number}")
        assert len(names_in(paper, "key")) == TEST_SIZE
        given |= picked

    check_pasted_copies(teacher, rng)
    check_rolls(teacher, students, picked)
    check_swaps(teacher, group, picked)
    return paper, given


def check_pasted_copies(teacher, rng):
    """Only the built server searches a text with vectors, so this varies a long one throughout."""
    text = " ".join(rng.choices(["a", "it's", "m²", "—", "x" * 70], k=3_000))
    teacher.ask(f'PASSAGE typed "{text}"')
    kinds = {" ": [" ", "  ", "\u00a0", "\u1680", " \u2009", "\u205f", "\u3000 "], "'": "'‘’"}
    for _ in range(10):
        pasted = "".join(rng.choice(kinds.get(c, c)) for c in text)
        assert teacher.status_of(f'PASSAGE pasted "{pasted}"').endswith(" passage typed\n")


def check_rolls(teacher, students, questions):
    """Test 3 has these questions. Its roll ends as it began, with everyone present."""
    group, listed = ",".join(students), ",".join(questions)
    teacher.ask(f"DRAFT {group} all={TEST_SIZE}")
    assert teacher.timed(f"GROUP 4 {','.join(reversed(students))}") == teacher.ask("SHOW 4")
    assert teacher.timed(f"TESTS {group}") == []
    assert teacher.timed(f"ABSENT 3 {group}") == [f"absent {name}" for name in sorted(students)]
    assert names_in(teacher.timed(f"TESTS {group}"), "test") == ["3"]
    assert teacher.timed(f"GIVE 3 {students[0]} {listed}") == []
    load([f"GIVE 3 {name}" for name in students])
    assert teacher.timed("ROLL 3") == [f"present {name}" for name in sorted(students)]


def check_swaps(teacher, group, seen):
    """Fills draft 4 with approved repeats, which makes it as large as a draft can be."""
    questions = names_in(teacher.ask("SHOW 4"), "question")
    for at, new in enumerate(sorted(seen)):
        shown = teacher.ask(f"SWAP 4 {questions[at]} {new}")
    assert names_in(shown, "question") == sorted(seen)
    teacher.ask(f"APPROVE 4 {','.join(seen)} {group}")

    shown = teacher.timed(f"SWAP 4 {min(seen)} {questions[0]}")
    assert names_in(shown, "question") == [questions[0], *sorted(seen)[1:]]
    assert names_in(shown, "approved") == sorted(seen)[1:]


def check_data_is_private():
    paths = [Path("data"), *Path("data").rglob("*")]
    assert len(paths) > 1, "nothing was saved"
    for path in paths:
        assert path.stat().st_mode & 0o077 == 0, f"other users can get at {path}"


def check_token_is_required():
    without = {name: value for name, value in os.environ.items() if name != "TEACHER_TOKEN"}
    for env in (without, {**without, "TEACHER_TOKEN": ""}):
        ended = subprocess.run(COMMAND, env=env, capture_output=True, timeout=30)
        assert ended.returncode == 2, "the server started without a token"

    short = {**without, "TEACHER_TOKEN": "abcdefghijklmno"}
    ended = subprocess.run(COMMAND, env=short, capture_output=True, timeout=30)
    assert ended.returncode == 2 and ended.stdout == b"", "the server started with a short token"
    assert b"at least 16 bytes" in ended.stderr and b"abcdefghijklmno" not in ended.stderr


os.umask(0)  # The server has to keep its files private by itself.
check_token_is_required()
server = start_server()
try:
    last_paper, all_given = check_limits()
    server.kill()
    server.wait()

    server = start_server()
    assert Teacher().ask("PAPER 3") == last_paper
    assert set(names_in(Teacher().ask("SEEN student-99"), "seen")) == all_given
    server.terminate()
    assert server.wait(timeout=30) == 0, "the server didn't stop cleanly"
    check_data_is_private()
finally:
    server.kill()
