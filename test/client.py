#!/usr/bin/env python3
"""Runs example/client.sh against the built server, beginning with README.md's examples."""
import os
import pty
import random
import re
import socket
import struct
import subprocess
import textwrap
from itertools import product
from pathlib import Path
from subprocess import PIPE

PROJECT = Path(__file__).resolve().parent.parent
PORT = os.environ["PORT"]
CLIENT = [PROJECT / "example/client.sh", "127.0.0.1", PORT]
NO_LINGER = struct.pack("ii", 1, 0)  # Closing a socket with this resets its connection.
os.environ.update(TEACHER_TOKEN=os.urandom(16).hex(), LC_ALL="C.UTF-8")

# Each is a line, and how its reply begins.
MISTAKES = [
    (b"STUDNET ann", b"ERR unknown "),
    (b"STUDENT Ann's", b"ERR bad "),
    (b"STUDENT ann", b"ERR exists "),
    (b"COMMIT 99", b"ERR missing "),
    (b"DRAFT ann math=200", b"ERR short "),
    (b"PASSAGE latin-1 caf\xe9", b"ERR bad "),
    (b"PASSAGE long " + b"x" * 70_000, b"ERR bad "),
]


def pipe(script):
    return subprocess.run(CLIENT, input=script, capture_output=True, timeout=60)


def is_enrolled(student):
    return f"\nstudent {student}\n".encode() in pipe(b"STUDENTS\n").stdout


def check_readme_examples():
    blocks = re.findall(r"(?:^    .*\n)+", (PROJECT / "README.md").read_text(), re.MULTILINE)
    first, students_copy, refused, approved = [
        subprocess.run(
            ["bash", "-ec", textwrap.dedent(block).replace("7000", PORT)],
            cwd=PROJECT, capture_output=True, text=True, timeout=60,
        )
        for block in blocks
        if "example/client.sh" in block
    ]
    assert first.returncode == 0 and "\ntest 1 ann,bo 4 questions\n" in first.stdout, first
    assert students_copy.stdout.startswith("Practice test 1\n"), students_copy
    assert refused.returncode == 1 and refused.stdout.endswith(
        "\nproblem repeat area bo\nERR not_ready 1 problem, first: repeat area bo\n"
    ), refused
    assert approved.returncode == 0 and "\ntest 2 bo,cy 3 questions\n" in approved.stdout, approved


def check_misspelled_giveaway():
    ended = pipe(b"STUDENT fay\n\nGIVEAWAY solve aera\nSTUDENT di\n")
    assert ended.stdout == b"OK 0\nERR missing there's no question aera\n", ended
    assert ended.returncode == 1 and b"line 3" in ended.stderr, ended
    assert is_enrolled("fay") and not is_enrolled("di")


def check_any_script_stops_at_its_first_mistake():
    rng = random.Random(1)
    for trial, (mistake, refusal) in enumerate(MISTAKES * 4):
        before = rng.choices([b"", b" \t", b"HELP", b"READ area"], k=rng.randrange(6))
        after = rng.choice([[], [f"STUDENT late-{trial}".encode(), b"STUDNET", b""]])
        newline = rng.choice([b"\n", b"\r\n"])

        clean = pipe(newline.join(before))
        assert clean.returncode == 0 and clean.stderr == b"", clean

        ended = pipe(newline.join([*before, mistake, *after]))
        assert ended.stdout.startswith(clean.stdout + refusal), ended
        assert ended.stdout.count(b"\n") == clean.stdout.count(b"\n") + 1, ended
        assert ended.returncode == 1, ended
        assert ended.stderr == f"stopped at line {len(before) + 1}\n".encode(), ended
        assert not is_enrolled(f"late-{trial}"), ended


def check_terminal_carries_on():
    keyboard, terminal = pty.openpty()
    os.write(keyboard, b"STUDNET eve\nSTUDENT eve\n\x04")
    ended = subprocess.run(CLIENT, stdin=terminal, capture_output=True, timeout=60)
    assert ended.stdout == b"ERR unknown HELP lists the commands\nOK 0\n", ended
    assert ended.returncode == 0 and ended.stderr == b"", ended


def lost_at(line):
    return f"lost the server at line {line}, which may or may not have been carried out\n".encode()


def check_server_is_killed():
    client = subprocess.Popen(CLIENT, stdin=PIPE, stdout=PIPE, stderr=PIPE, bufsize=0)
    client.stdin.write(b"STUDENT gus\n\n")
    assert client.stdout.readline() == b"OK 0\n"
    server.kill()
    server.wait()
    printed = client.communicate(b"STUDENT di\nSTUDENT ed\n", timeout=60)
    assert printed == (b"", lost_at(3)) and client.returncode == 1, printed


def check_any_loss_is_reported():
    """Plays a server that closes or resets the connection after each byte of its replies."""
    script = b"STUDENTS\n\nSTUDENT cy\nSTUDNET\n"
    replies = [
        (b"OK 0\n", b"lost the server while signing in\n"),
        (b"OK 3\na\n\nc\n", lost_at(1)),
        (b"OK 0\n", lost_at(3)),
        (b"ERR unknown\n", lost_at(4)),
    ]
    for at, (reply, message) in enumerate(replies):
        for size, is_reset, is_typed in product(range(len(reply)), [False, True], [False, True]):
            ours, theirs = pty.openpty() if is_typed else reversed(os.pipe())
            os.write(ours, script)
            client, connection = connect_client(theirs)
            sent = [whole for whole, _ in replies[:at]] + [reply[:size]]
            with connection, connection.makefile("rb") as requests:
                for piece in sent:
                    requests.readline()
                    connection.sendall(piece)
                if is_reset:
                    connection.setsockopt(socket.SOL_SOCKET, socket.SO_LINGER, NO_LINGER)
                else:
                    connection.shutdown(socket.SHUT_WR)
                    assert requests.read() == b"", sent

            printed, complaint = client.communicate(timeout=60)
            assert complaint == message and client.returncode == 1, (sent, complaint)
            assert b"".join(sent[1:]).startswith(printed), (sent, printed)
            os.close(ours)
            os.close(theirs)


def check_loss_while_sending():
    client, connection = connect_client(PIPE)
    with connection, connection.makefile("rb") as requests:
        requests.readline()
        connection.sendall(b"OK 0\n")

    printed = client.communicate(b"PASSAGE long " + b"x" * 65_000 + b"\n", timeout=60)
    assert printed == (b"", lost_at(1)) and client.returncode == 1, printed


def connect_client(stdin):
    """Returns a new client, and the server's end of its connection."""
    with socket.create_server(("127.0.0.1", 0)) as listener:
        listener.settimeout(60)
        command = [*CLIENT[:2], str(listener.getsockname()[1])]
        client = subprocess.Popen(command, stdin=stdin, stdout=PIPE, stderr=PIPE)
        connection, _ = listener.accept()
    connection.settimeout(60)
    return client, connection


def check_quit():
    early = pipe(b"QUIT\nSTUDENTS\n")
    assert early.returncode == 1 and early.stderr == lost_at(2), early
    ended = pipe(b"STUDENTS\nQUIT\n\n")
    assert ended.returncode == 0 and ended.stderr == b"", ended


server = subprocess.Popen(
    [os.environ["PROGRAM"], "--listen", f"127.0.0.1:{PORT}"], stdout=subprocess.PIPE
)
try:
    assert server.stdout.readline().startswith(b"listening"), "the server didn't start"
    check_readme_examples()
    check_any_script_stops_at_its_first_mistake()
    check_misspelled_giveaway()
    check_terminal_carries_on()
    check_any_loss_is_reported()
    check_loss_while_sending()
    check_quit()
    check_server_is_killed()
finally:
    server.kill()
