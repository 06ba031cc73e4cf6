#!/usr/bin/env python3
"""Runs example/client.sh against the built server, beginning with README.md's examples."""
import os
import pty
import random
import re
import subprocess
import textwrap
from pathlib import Path
from subprocess import PIPE

PROJECT = Path(__file__).resolve().parent.parent
PORT = os.environ["PORT"]
CLIENT = [PROJECT / "example/client.sh", "127.0.0.1", PORT]
os.environ.update(TEACHER_TOKEN=os.urandom(16).hex(), LC_ALL="C.UTF-8")

# Each is a line, and how its reply begins.
MISTAKES = [
    (b"STUDNET ann", b"ERR unknown "),
    (b"STUDENT Ann's", b"ERR bad "),
    (b"STUDENT ann", b"ERR exists "),
    (b"COMMIT 99", b"ERR missing "),
    (b"DRAFT ann math=200", b"ERR short "),
    (b"PASSAGE latin-1 caf\xe9", b"ERR bad "),
    (b"PASSAGE long " + b"x" * 70_000, b"ERR bad "),
]


def pipe(script):
    return subprocess.run(CLIENT, input=script, capture_output=True, timeout=60)


def is_enrolled(student):
    return f"\nstudent {student}\n".encode() in pipe(b"STUDENTS\n").stdout


def check_readme_examples():
    blocks = re.findall(r"(?:^    .*\n)+", (PROJECT / "README.md").read_text(), re.MULTILINE)
    first, students_copy, refused, approved = [
        subprocess.run(
            ["bash", "-ec", textwrap.dedent(block).replace("7000", PORT)],
            cwd=PROJECT, capture_output=True, text=True, timeout=60,
        )
        for block in blocks
        if "example/client.sh" in block
    ]
    assert first.returncode == 0 and "\ntest 1 ann,bo 4 questions\n" in first.stdout, first
    assert students_copy.stdout.startswith("Practice test 1\n"), students_copy
    assert refused.returncode == 1 and refused.stdout.endswith(
        "\nproblem repeat area bo\nERR not_ready 1 problem, first: repeat area bo\n"
    ), refused
    assert approved.returncode == 0 and "\ntest 2 bo,cy 3 questions\n" in approved.stdout, approved


def check_misspelled_giveaway():
    ended = pipe(b"STUDENT fay\n\nGIVEAWAY solve aera\nSTUDENT di\n")
    assert ended.stdout == b"OK 0\nERR missing there's no question aera\n", ended
    assert ended.returncode == 1 and b"line 3" in ended.stderr, ended
    assert is_enrolled("fay") and not is_enrolled("di")


def check_any_script_stops_at_its_first_mistake():
    rng = random.Random(1)
    for trial, (mistake, refusal) in enumerate(MISTAKES * 4):
        before = rng.choices([b"", b" \t", b"HELP", b"READ area"], k=rng.randrange(6))
        after = rng.choice([[], [f"STUDENT late-{trial}".encode(), b"STUDNET", b""]])
        newline = rng.choice([b"\n", b"\r\n"])

        clean = pipe(newline.join(before))
        assert clean.returncode == 0 and clean.stderr == b"", clean

        ended = pipe(newline.join([*before, mistake, *after]))
        assert ended.stdout.startswith(clean.stdout + refusal), ended
        assert ended.stdout.count(b"\n") == clean.stdout.count(b"\n") + 1, ended
        assert ended.returncode == 1, ended
        assert ended.stderr == f"stopped at line {len(before) + 1}\n".encode(), ended
        assert not is_enrolled(f"late-{trial}"), ended


def check_terminal_carries_on():
    keyboard, terminal = pty.openpty()
    os.write(keyboard, b"STUDNET eve\nSTUDENT eve\n\x04")
    ended = subprocess.run(CLIENT, stdin=terminal, capture_output=True, timeout=60)
    assert ended.stdout == b"ERR unknown HELP lists the commands\nOK 0\n", ended
    assert ended.returncode == 0 and ended.stderr == b"", ended


def lost_at(line):
    return f"lost the server at line {line}, which may or may not have been carried out\n".encode()


def check_server_is_killed():
    client = subprocess.Popen(CLIENT, stdin=PIPE, stdout=PIPE, stderr=PIPE, bufsize=0)
    client.stdin.write(b"STUDENT gus\n\n")
    assert client.stdout.readline() == b"OK 0\n"
    server.kill()
    server.wait()
    printed = client.communicate(b"STUDENT di\nSTUDENT ed\n", timeout=60)
    assert printed == (b"", lost_at(3)) and client.returncode == 1, printed


def check_quit():
    ended = pipe(b"STUDENTS\nQUIT\n\n")
    assert ended.returncode == 0 and ended.stderr == b"", ended


server = subprocess.Popen(
    [os.environ["PROGRAM"], "--listen", f"127.0.0.1:{PORT}"], stdout=subprocess.PIPE
)
try:
    assert server.stdout.readline().startswith(b"listening"), "the server didn't start"
    check_readme_examples()
    check_any_script_stops_at_its_first_mistake()
    check_misspelled_giveaway()
    check_terminal_carries_on()
    check_quit()
    check_server_is_killed()
finally:
    server.kill()
