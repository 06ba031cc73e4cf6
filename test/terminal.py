#!/usr/bin/env python3
"""Types and pastes into example/client.sh at a terminal, with the built server behind it."""
import fcntl
import os
import pty
import signal
import subprocess
import termios
from pathlib import Path
from subprocess import PIPE

PORT = os.environ["PORT"]
CLIENT = [Path(__file__).resolve().parent.parent / "example/client.sh", "127.0.0.1", PORT]
os.environ.update(TEACHER_TOKEN=os.urandom(16).hex(), LC_ALL="C.UTF-8")
BACKSPACE, CTRL_C, CTRL_D = "\x7f", "\x03", "\x04"
UNKNOWN = ["ERR unknown HELP lists the commands"]


class Terminal:
    def __init__(self):
        self.keyboard, self.device = pty.openpty()
        self.settings = termios.tcgetattr(self.device)

    def start(self):
        self.client = subprocess.Popen(
            CLIENT, stdin=self.device, stdout=PIPE, stderr=PIPE, start_new_session=True,
            preexec_fn=take_terminal,
        )

    def type(self, keys):
        os.write(self.keyboard, keys.encode())

    def reply(self):
        lines = [self.client.stdout.readline()]
        if lines[0].startswith(b"OK "):
            lines += [self.client.stdout.readline() for _ in range(int(lines[0][3:]))]
        return [line.decode().removesuffix("\n") for line in lines]

    def ask(self, keys):
        self.type(f"{keys}\r")
        return self.reply()

    def check_ends(self, code, complaint=""):
        printed = self.client.communicate()
        assert printed == (b"", complaint.encode()), printed
        assert self.client.returncode == code, self.client.returncode
        assert termios.tcgetattr(self.device) == self.settings, "the terminal was left changed"
        os.close(self.keyboard)
        os.close(self.device)


def take_terminal():
    """Lets Ctrl-C reach the client, even if this script was started with SIGINT ignored."""
    fcntl.ioctl(0, termios.TIOCSCTTY, 0)
    signal.signal(signal.SIGINT, signal.SIG_DFL)


def signed_in():
    terminal = Terminal()
    terminal.start()
    assert terminal.ask("STUDNET") == UNKNOWN
    return terminal


def check_stored(terminal, name, paragraphs):
    assert terminal.ask(f"QUESTION {name}-1 reading easy {name} Why? Because") == ["OK 0"]
    stored = [line[8:] for line in terminal.ask(f"READ {name}-1") if line.startswith("passage ")]
    assert stored == paragraphs, f"{name} has {[len(paragraph) for paragraph in stored]}"


def passage(name, paragraphs):
    return f"PASSAGE {name} " + " ".join(f'"{paragraph}"' for paragraph in paragraphs)


def check_long_passages():
    terminal = signed_in()
    lettered = [[letter * size for letter in "abcdefghij"] for size in (580, 500, 6_400)]
    for name, paragraphs in zip(["coast", "b", "c", "d"], [*lettered, ["m² ’é" * 600] * 10]):
        assert terminal.ask(passage(name, paragraphs)) == ["OK 0"]
        check_stored(terminal, name, paragraphs)
    terminal.type(CTRL_D)
    terminal.check_ends(0)


def check_ordinary_use():
    terminal = signed_in()
    terminal.type('STUDNET cy\rQUESTION\tsq math easy - "Is Ann’s room 9 m²?" yes\rREAD sq\r')
    assert terminal.reply() == UNKNOWN and terminal.reply() == ["OK 0"]
    assert "prompt Is Ann’s room 9 m²?" in terminal.reply()
    assert terminal.ask(f"STUDENT cx{BACKSPACE}y") == ["OK 0"]
    assert terminal.ask("STUDENTS") == ["OK 1", "student cy"]
    terminal.type(CTRL_C)
    terminal.check_ends(-signal.SIGINT)


def time_out(*_):
    raise TimeoutError("the client is stuck")


signal.signal(signal.SIGALRM, time_out)
signal.alarm(240)
server = subprocess.Popen([os.environ["PROGRAM"], "--listen", f"127.0.0.1:{PORT}"], stdout=PIPE)
try:
    assert server.stdout.readline().startswith(b"listening"), "the server didn't start"
    check_ordinary_use()
    check_long_passages()
finally:
    server.kill()
