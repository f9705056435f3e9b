"""What the scripts share: how to start the built server, and the students who fill a small one.

A low limit on open files makes a server quick to fill. Each machine in the lab is played by a
loopback address of its own, which needs Linux.
"""
import json
import os
import resource
import select
import socket
import subprocess
import tempfile
from contextlib import contextmanager, suppress
from itertools import cycle

PORT = int(os.environ["PORT"])
MAX_FILES = 64
ROOM = 40  # the places that the server has with that many files
MACHINES = cycle(f"127.0.1.{i}" for i in range(1, 255))
LENS = {"name": "a", "focal_length_um": 50, "width_um": 10, "park_um": 100}
ONE_LENS = {"travel_min_um": 0, "travel_max_um": 999, "clearance_um": 5, "lenses": [LENS]}
PARKED = b"ok | a=100 | image 150\n"
FULL = b"error server-full\n"


@contextmanager
def serving(bench=ONE_LENS, log=None, max_files=None):
    """Yields the server's process once it's listening, and kills it afterwards."""

    def limit_files():
        if max_files:
            resource.setrlimit(resource.RLIMIT_NOFILE, (max_files, max_files))

    with tempfile.NamedTemporaryFile("w", suffix=".json") as file:
        json.dump(bench, file)
        file.flush()
        command = [os.environ["PROGRAM"], "--listen", f"127.0.0.1:{PORT}", "--bench", file.name]
        server = subprocess.Popen(
            command, stdout=subprocess.PIPE, stderr=log, text=True, preexec_fn=limit_files
        )
        try:
            assert server.stdout.readline() == f"listening on 127.0.0.1:{PORT}\n"
            yield server
        finally:
            server.kill()
            server.wait()


def stop(server):
    """Tells the server to stop, which it has to do cleanly."""
    server.terminate()
    assert server.wait(timeout=20) == 0


def on_small_server(check, *arguments):
    """Runs a check on a new server that has ROOM places."""
    with serving(max_files=MAX_FILES):
        check(*arguments)


class Student:
    """Sits at a machine of their own, unless one is given."""

    def __init__(self, machine=None):
        source = (machine or next(MACHINES), 0)
        self.socket = socket.create_connection(("127.0.0.1", PORT), 30, source_address=source)
        self.replies = self.socket.makefile("rb")

    def ask(self, text):
        self.socket.sendall(text)
        return self.replies.readline()

    def close(self):
        self.replies.close()
        self.socket.close()


def ended(students):
    """Waits for the server to close a connection, and returns the students who've lost theirs."""
    sockets, _, _ = select.select([student.socket for student in students], [], [], 30)
    return [student for student in students if student.socket in sockets]


def seat(count, machine=None):
    """Returns that many new students, who have each had a reply."""
    students = [Student(machine) for _ in range(count)]
    for student in students:
        assert student.ask(b"layout\n") == PARKED
    return students


def is_turned_away(machine=None):
    return Student(machine).ask(b"layout\n") == FULL


def back_up_replies(students):
    """Each student sends a flood, and reads nothing."""
    for student in students:
        student.socket.settimeout(0.2)
        with suppress(socket.timeout):  # Then the server has already stopped reading.
            student.socket.sendall(b"layout\n" * 50_000)
