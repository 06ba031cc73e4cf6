#!/usr/bin/env python3
"""Runs README.md's examples as they're shown, against the built server."""
import re
import subprocess
import textwrap

from support.server import PORT, PROJECT, environment, running_server


def check_readme_examples():
    blocks = re.findall(r"(?:^    .*\n)+", (PROJECT / "README.md").read_text(), re.MULTILINE)
    first, students_copy, refused, approved = [
        subprocess.run(
            ["bash", "-ec", textwrap.dedent(block).replace("7000", str(PORT))],
            cwd=PROJECT, env=environment(), capture_output=True, text=True, timeout=60,
        )
        for block in blocks
        if "example/client.sh" in block
    ]
    assert first.returncode == 0 and "\ntest 1 ann,bo 4 questions\n" in first.stdout, first
    assert students_copy.stdout.startswith("Practice test 1\n"), students_copy
    assert refused.returncode == 1 and refused.stdout.endswith(
        "\nproblem repeat area bo\nERR not_ready 1 problem, first: repeat area bo\n"
    ), refused
    assert approved.returncode == 0 and "\ntest 2 bo,cy 3 questions\n" in approved.stdout, approved


with running_server():
    check_readme_examples()
