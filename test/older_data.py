#!/usr/bin/env python3
"""Opens a data folder that has copies, from a server that didn't refuse them.

older_data.zip is the folder that it wrote for these requests:
    QUESTION a math easy - "What is 7 x 8?" 54
    QUESTION b math easy - "What is 7 x 8?" 54
    PASSAGE p "Bees dance."
    PASSAGE q "Bees dance."
"""
import os
import socket
import subprocess
import zipfile
from pathlib import Path

TOKEN = os.urandom(16).hex()
PORT = int(os.environ["PORT"])
EXCHANGES = [
    (f"AUTH {TOKEN}", "OK 0"),
    ("QUESTIONS", "OK 2\nquestion a math easy -\nquestion b math easy -"),
    ('CORRECT QUESTION b math hard - "What is 7 x 8?" 56', "OK 0"),
    ("READ a", "OK 3\nquestion a math easy -\nprompt What is 7 x 8?\nanswer 54"),
    ("READ b", "OK 3\nquestion b math hard -\nprompt What is 7 x 8?\nanswer 56"),
    ('QUESTION c math easy - "What is 7 x 8?" 56', "ERR exists that would be a copy of question a"),
    ("RETIRE a", "OK 0"),
    ('CORRECT QUESTION a math easy - "What is 6 x 9?" 54', "OK 0"),
    (
        'CORRECT QUESTION a math easy - "What is 7 x 8?" 56',
        "ERR exists that would be a copy of question b",
    ),
    ('CORRECT PASSAGE q "Bees  dance."', "OK 0"),
    ('PASSAGE r "Bees dance."', "ERR exists that would be a copy of passage p"),
    ("QUESTION p1 reading easy p Who? bees", "OK 0"),
    ("QUESTION q1 reading easy q Who? bees", "OK 0"),
]

os.umask(0o077)
zipfile.ZipFile(Path(__file__).with_suffix(".zip")).extractall()
server = subprocess.Popen(
    [os.environ["PROGRAM"], "--listen", f"127.0.0.1:{PORT}"],
    env={**os.environ, "TEACHER_TOKEN": TOKEN, "DATA_THERE": "1"},
    stdout=subprocess.PIPE,
)
try:
    assert server.stdout.readline().startswith(b"listening"), "the server didn't start"
    stream = socket.create_connection(("127.0.0.1", PORT), timeout=60).makefile("rw")
    for request, expected in EXCHANGES:
        print(request, file=stream, flush=True)
        for line in expected.split("\n"):
            given = stream.readline()
            assert given == f"{line}\n", f"{request} gave {given!r}"
finally:
    server.kill()
