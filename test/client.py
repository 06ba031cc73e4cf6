#!/usr/bin/env python3
"""Pipes scripts into example/client.sh, with the built server behind it."""
import os
import random
from subprocess import PIPE, CompletedProcess

from support.client import check_any_loss_is_reported, connect_client, lost_at, start_client
from support.server import EXAMPLE_BANK, Teacher, running_server

# Each is a line, and how its reply begins.
MISTAKES = [
    (b"STUDNET ann", b"ERR unknown "),
    (b"STUDENT Ann's", b"ERR bad "),
    (b"STUDENT ann", b"ERR exists "),
    (b"COMMIT 99", b"ERR missing "),
    (b"DRAFT ann math=200", b"ERR short "),
    (b"PASSAGE latin-1 caf\xe9", b"ERR bad "),
    (b"PASSAGE long " + b"x" * 70_000, b"ERR bad "),
]


def pipe(script, **settings):
    client = start_client(PIPE, settings=settings)
    printed = client.communicate(script, timeout=60)
    return CompletedProcess(client.args, client.returncode, *printed)


def is_enrolled(student):
    return f"student {student}" in Teacher(server).ask("STUDENTS")


def check_wrong_token():
    ended = pipe(b"STUDENT cy\n", TEACHER_TOKEN="not the teacher's token")
    assert ended.stderr == b"ERR auth begin with AUTH and the teacher's token\n", ended
    assert ended.stdout == b"" and ended.returncode == 1, ended
    assert not is_enrolled("cy")


def check_misspelled_giveaway():
    ended = pipe(b"STUDENT fay\n\nGIVEAWAY solve aera\nSTUDENT di\n")
    assert ended.stdout == b"OK 0\nERR missing there's no question aera\n", ended
    assert ended.returncode == 1 and b"line 3" in ended.stderr, ended
    assert is_enrolled("fay") and not is_enrolled("di")


def check_any_script_stops_at_its_first_mistake():
    rng = random.Random(1)
    for trial, (mistake, refusal) in enumerate(MISTAKES * 4):
        before = rng.choices([b"", b" \t", b"HELP", b"READ area"], k=rng.randrange(6))
        after = rng.choice([[], [f"STUDENT late-{trial}".encode(), b"STUDNET", b""]])
        newline = rng.choice([b"\n", b"\r\n"])

        clean = pipe(newline.join(before))
        assert clean.returncode == 0 and clean.stderr == b"", clean

        ended = pipe(newline.join([*before, mistake, *after]))
        assert ended.stdout.startswith(clean.stdout + refusal), ended
        assert ended.stdout.count(b"\n") == clean.stdout.count(b"\n") + 1, ended
        assert ended.returncode == 1, ended
        assert ended.stderr == f"stopped at line {len(before) + 1}\n".encode(), ended
        assert not is_enrolled(f"late-{trial}"), ended


def check_quit():
    early = pipe(b"QUIT\nSTUDENTS\n")
    assert early.returncode == 1 and early.stderr == lost_at(2), early
    ended = pipe(b"STUDENTS\nQUIT\n\n")
    assert ended.returncode == 0 and ended.stderr == b"", ended


def check_server_is_killed():
    client = start_client(PIPE, bufsize=0)
    client.stdin.write(b"STUDENT gus\n\n")
    assert client.stdout.readline() == b"OK 0\n"
    server.crash()
    printed = client.communicate(b"STUDENT di\nSTUDENT ed\n", timeout=60)
    assert printed == (b"", lost_at(3)) and client.returncode == 1, printed


def check_loss_while_sending():
    client, connection = connect_client(PIPE)
    with connection, connection.makefile("rb") as requests:
        requests.readline()
        connection.sendall(b"OK 0\n")

    printed = client.communicate(b"PASSAGE long " + b"x" * 65_000 + b"\n", timeout=60)
    assert printed == (b"", lost_at(1)) and client.returncode == 1, printed


with running_server() as server:
    Teacher(server).ask_all(EXAMPLE_BANK)
    check_wrong_token()
    check_misspelled_giveaway()
    check_any_script_stops_at_its_first_mistake()
    check_quit()
    check_server_is_killed()

check_loss_while_sending()
check_any_loss_is_reported(lambda: reversed(os.pipe()))
