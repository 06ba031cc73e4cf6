"""Runs example/client.sh, and checks what it does whether or not its input is a terminal."""
import os
import socket
import struct
import subprocess
from itertools import product
from subprocess import PIPE

from .server import PORT, PROJECT, environment

NO_LINGER = struct.pack("ii", 1, 0)  # Closing a socket with this resets its connection.


def start_client(stdin, port=PORT, settings=None, **options):
    return subprocess.Popen(
        [PROJECT / "example/client.sh", "127.0.0.1", str(port)],
        env=environment(**settings or {}), stdin=stdin, stdout=PIPE, stderr=PIPE, **options,
    )


def lost_at(line):
    return f"lost the server at line {line}, which may or may not have been carried out\n".encode()


def connect_client(stdin):
    """Returns a new client, and the server's end of its connection."""
    with socket.create_server(("127.0.0.1", 0)) as listener:
        listener.settimeout(60)
        client = start_client(stdin, listener.getsockname()[1])
        connection, _ = listener.accept()
    connection.settimeout(60)
    return client, connection


def check_any_loss_is_reported(open_input):
    """Plays a server that closes or resets the connection after each byte of its replies.

    open_input returns the end that the script is written to, and the end that the client reads.
    """
    script = b"STUDENTS\n\nSTUDENT cy\nSTUDNET\n"
    replies = [
        (b"OK 0\n", b"lost the server while signing in\n"),
        (b"OK 3\na\n\nc\n", lost_at(1)),
        (b"OK 0\n", lost_at(3)),
        (b"ERR unknown\n", lost_at(4)),
    ]
    for at, (reply, message) in enumerate(replies):
        for size, is_reset in product(range(len(reply)), [False, True]):
            ours, theirs = open_input()
            os.write(ours, script)
            client, connection = connect_client(theirs)
            sent = [whole for whole, _ in replies[:at]] + [reply[:size]]
            with connection, connection.makefile("rb") as requests:
                for piece in sent:
                    requests.readline()
                    connection.sendall(piece)
                if is_reset:
                    connection.setsockopt(socket.SOL_SOCKET, socket.SO_LINGER, NO_LINGER)
                else:
                    connection.shutdown(socket.SHUT_WR)
                    assert requests.read() == b"", sent

            printed, complaint = client.communicate(timeout=60)
            assert complaint == message and client.returncode == 1, (sent, complaint)
            assert b"".join(sent[1:]).startswith(printed), (sent, printed)
            os.close(ours)
            os.close(theirs)
