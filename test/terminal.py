#!/usr/bin/env python3
"""Types and pastes into example/client.sh at a terminal, with the built server behind it."""
import fcntl
import os
import pty
import random
import re
import signal
import termios
import time
from contextlib import suppress
from pathlib import Path
from threading import Thread

from support.client import check_any_loss_is_reported, lost_at, start_client
from support.server import read_reply, running_server

BACKSPACE, CTRL_C, CTRL_D, CTRL_H, CTRL_U, CTRL_W = "\x7f\x03\x04\x08\x15\x17"
UNKNOWN = ["ERR unknown HELP lists the commands"]


class Terminal:
    def __init__(self):
        self.keyboard, self.device = pty.openpty()
        self.settings = termios.tcgetattr(self.device)
        self.screen = Thread(target=self.discard_echo, daemon=True)
        self.screen.start()

    def discard_echo(self):
        with suppress(OSError):  # That comes once the device is closed.
            while os.read(self.keyboard, 4096):
                pass

    def start(self):
        self.client = start_client(self.device, start_new_session=True, preexec_fn=take_terminal)

    def type(self, keys):
        os.write(self.keyboard, keys.encode())

    def pause(self):
        """If a signal comes just as bash begins to wait for a key, it only acts after that key."""
        time.sleep(0.05)
        while Path(f"/proc/{self.client.pid}/stat").read_text().split()[2] != "S":
            time.sleep(0.05)

    def reply(self):
        return read_reply(self.client.stdout)

    def ask(self, keys):
        self.type(f"{keys}\r")
        return self.reply()

    def check_ends(self, code, complaint=b""):
        printed = self.client.communicate()
        assert printed == (b"", complaint), printed
        assert self.client.returncode == code, self.client.returncode
        assert termios.tcgetattr(self.device) == self.settings, "the terminal was left changed"
        os.close(self.device)
        self.screen.join()
        os.close(self.keyboard)


def take_terminal():
    """Lets Ctrl-C reach the client, even if this script was started with SIGINT ignored."""
    fcntl.ioctl(0, termios.TIOCSCTTY, 0)
    signal.signal(signal.SIGINT, signal.SIG_DFL)


def signed_in():
    terminal = Terminal()
    terminal.start()
    assert terminal.ask("STUDNET") == UNKNOWN
    return terminal


def check_stored(terminal, name, paragraphs):
    assert terminal.ask(f"QUESTION {name}-1 reading easy {name} Why? Because") == ["OK 0"]
    stored = [line[8:] for line in terminal.ask(f"READ {name}-1") if line.startswith("passage ")]
    assert stored == paragraphs, f"{name} has {[len(paragraph) for paragraph in stored]}"


def passage(name, paragraphs):
    return f"PASSAGE {name} " + " ".join(f'"{paragraph}"' for paragraph in paragraphs)


def check_long_passages():
    terminal = signed_in()
    lettered = [[letter * size for letter in "abcdefghij"] for size in (580, 500, 6_400)]
    for name, paragraphs in zip(["coast", "b", "c", "d"], [*lettered, ["m² ’é" * 600] * 10]):
        assert terminal.ask(passage(name, paragraphs)) == ["OK 0"]
        check_stored(terminal, name, paragraphs)
    terminal.type(CTRL_D)
    terminal.check_ends(0)


def check_ordinary_use():
    terminal = signed_in()
    terminal.type('STUDNET cy\rQUESTION\tsq math easy - "Is Ann’s room 9 m²?" yes\rREAD sq\r')
    assert terminal.reply() == UNKNOWN and terminal.reply() == ["OK 0"]
    assert "prompt Is Ann’s room 9 m²?" in terminal.reply()
    assert terminal.ask(f"STUDENT cx{BACKSPACE}y") == ["OK 0"]
    assert terminal.ask("STUDENTS") == ["OK 1", "student cy"]
    terminal.pause()
    terminal.type(CTRL_C)
    terminal.check_ends(-signal.SIGINT)


def check_any_length():
    """Pastes all of the lines at once, so most arrive while the client waits for a reply."""
    rng = random.Random(1)
    texts = {}
    for size in [4_095, 4_094, 4_096, 65_536, *rng.sample(range(30, 20_000), 6)]:
        room = size - len(passage(f"p{size}", [""]))
        drawn = "".join(rng.choices("ab '!*$é’😀", k=room)).encode()[:room].decode(errors="ignore")
        texts[f"p{size}"] = drawn + "." * (room - len(drawn.encode()))

    terminal = signed_in()
    terminal.type("".join(f"{passage(name, [text])}\r" for name, text in texts.items()))
    assert all(terminal.reply() == ["OK 0"] for _ in texts)
    for name, text in texts.items():
        check_stored(terminal, name, [text])
    assert terminal.ask("PASSAGE over ".ljust(65_537, "x")) == ["ERR bad the line is too long"]
    terminal.type(CTRL_D)
    terminal.check_ends(0)


def check_any_editing():
    """What's stored has to be what the keys leave, however many bytes a character has."""
    erased_by = {BACKSPACE: ".$", CTRL_H: ".$", CTRL_W: "[^ ]* *$"}
    rng = random.Random(2)
    terminal = signed_in()
    for trial in range(30):
        keys = line = f'PASSAGE e{trial} "{trial} ' + "word " * rng.choice([40, 40, 900])
        for key in rng.choices([*"ab  é’😀", *erased_by], k=30):
            keys += key
            line = re.sub(erased_by[key], "", line) if key in erased_by else line + key
        assert terminal.ask(f'{BACKSPACE}{CTRL_W}a slip’{CTRL_U}{keys}"') == ["OK 0"]
        check_stored(terminal, f"e{trial}", [line.partition('"')[2]])
    terminal.type(CTRL_D)
    terminal.check_ends(0)


def check_unfinished_lines():
    for keys, code in [(CTRL_C, -signal.SIGINT), (f"{CTRL_D * 3}{CTRL_U}{CTRL_D}", 0)]:
        terminal = signed_in()
        terminal.type("STUDENT half")
        terminal.pause()
        terminal.type(keys)
        terminal.check_ends(code)

    terminal = signed_in()
    assert "student half" not in terminal.ask("STUDENTS")
    terminal.pause()
    terminal.client.terminate()
    terminal.check_ends(-signal.SIGTERM)


def check_input_typed_before_the_start():
    """The client carries on after a mistake, and ends at a Ctrl-D that's already waiting."""
    keyboard, device = pty.openpty()
    os.write(keyboard, f"STUDNET eve\nSTUDENT eve\n{CTRL_D}".encode())
    client = start_client(device)
    printed = client.communicate(timeout=60)
    assert printed == (b"ERR unknown HELP lists the commands\nOK 0\n", b""), printed
    assert client.returncode == 0, client.returncode


def check_line_cut_before_the_start():
    terminal = Terminal()
    terminal.type(f"PASSAGE early {'x' * 5_000}\rSTUDNET\r")
    time.sleep(0.5)  # The terminal takes in the keys in the background.
    terminal.start()
    assert terminal.reply() == UNKNOWN
    terminal.type(CTRL_D)
    terminal.check_ends(0, b"line 1 wasn't sent, since the terminal cut it off\n")


def check_suspending():
    """After Ctrl-Z, the shell puts its own settings back, and `fg` leaves them there."""
    terminal = signed_in()
    terminal.pause()
    in_use = termios.tcgetattr(terminal.device)
    terminal.client.send_signal(signal.SIGSTOP)
    os.waitpid(terminal.client.pid, os.WUNTRACED)
    termios.tcsetattr(terminal.device, termios.TCSANOW, terminal.settings)
    terminal.client.send_signal(signal.SIGCONT)
    while termios.tcgetattr(terminal.device) != in_use:
        time.sleep(0.01)
    assert terminal.ask(passage("resumed", ["r" * 9_000])) == ["OK 0"]
    check_stored(terminal, "resumed", ["r" * 9_000])
    terminal.type(CTRL_D)
    terminal.check_ends(0)


def check_server_is_killed():
    terminal = signed_in()
    server.crash()
    terminal.type("STUDENTS\r")
    terminal.check_ends(1, lost_at(2))


def time_out(*_):
    raise TimeoutError("the client is stuck")


signal.signal(signal.SIGALRM, time_out)
signal.alarm(240)
with running_server() as server:
    check_ordinary_use()
    check_any_length()
    check_long_passages()
    check_any_editing()
    check_unfinished_lines()
    check_input_typed_before_the_start()
    check_line_cut_before_the_start()
    check_suspending()
    check_server_is_killed()

check_any_loss_is_reported(pty.openpty)
