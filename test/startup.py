#!/usr/bin/env python3
"""Checks when the built server refuses to start, and its exit codes."""
import subprocess
from pathlib import Path

from support.server import EXAMPLE_BANK, Teacher, command, environment, running_server


def try_to_start(*arguments, **settings):
    """Starts a server on a free port, and returns how it ended."""
    return subprocess.run(
        [*command(port=0), *arguments], env=environment(**settings), capture_output=True, timeout=30
    )


def check_token_is_required():
    for token in (None, ""):
        assert try_to_start(TEACHER_TOKEN=token).returncode == 2, "it started without a token"

    ended = try_to_start(TEACHER_TOKEN="abcdefghijklmno")
    assert ended.returncode == 2 and ended.stdout == b"", "it started with a short token"
    assert b"at least 16 bytes" in ended.stderr and b"abcdefghijklmno" not in ended.stderr


def check_data_has_to_be_there():
    Path("empty").mkdir()
    for folder in ("empty", "absent"):
        ended = try_to_start("--data", folder, DATA_THERE="1")
        assert ended.returncode == 2, ended
    assert list(Path().rglob("*")) == [Path("empty")], "something was created"


def check_folder_in_use():
    with running_server() as server:
        teacher = Teacher(server)
        teacher.ask_all(EXAMPLE_BANK)
        ended = try_to_start()
        assert ended.returncode == 3, ended
        teacher.ask("STUDENT cy")
        assert teacher.ask("STUDENTS") == ["student ann", "student bo", "student cy"]


check_token_is_required()
check_data_has_to_be_there()
check_folder_in_use()
