#!/usr/bin/env python3
"""Runs README.md's examples as they're shown, against the built server."""
import re
import subprocess
import textwrap

from support.server import PORT, PROJECT, environment, running_server

README = (PROJECT / "README.md").read_text()


def run(block):
    return subprocess.run(
        ["bash", "-ec", textwrap.dedent(block).replace("7000", str(PORT))],
        cwd=PROJECT, env=environment(), capture_output=True, text=True, timeout=60,
    )


commands = re.findall(r"(?:^    .*\n)+", README, re.MULTILINE)
draft, key, refusal = re.findall(r"^```\n(.*?)^```", README, re.MULTILINE | re.DOTALL)
with running_server():
    loaded, drafted, committed, students_copy, refused, approved = [
        run(block) for block in commands if "example/client.sh" in block
    ]

assert loaded.returncode == 0 and set(loaded.stdout.splitlines()) == {"OK 0"}, loaded
assert drafted.returncode == 0 and drafted.stdout == draft, drafted
assert committed.returncode == 0 and committed.stdout.endswith(f"\n{key}"), committed
assert "\ntest 1 ann,bo 4 questions\n" in committed.stdout, committed
assert students_copy.stdout.startswith("Practice test 1\n"), students_copy
assert refused.returncode == 1 and refused.stdout.endswith(f"\n{refusal}"), refused
assert approved.returncode == 0 and "\ntest 2 bo,cy 3 questions\n" in approved.stdout, approved
