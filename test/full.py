#!/usr/bin/env python3
"""Fills the built server with students, which a low limit on open files makes quick.

Each machine in the lab is played by a loopback address of its own, which needs Linux.
"""
import json
import os
import resource
import select
import socket
import subprocess
import time
from contextlib import closing, contextmanager, suppress
from itertools import cycle, islice

PORT = int(os.environ["PORT"])
COMMAND = [os.environ["PROGRAM"], "--listen", f"127.0.0.1:{PORT}", "--bench", "bench.json"]
MAX_FILES = 64
MACHINES = cycle(f"127.0.1.{i}" for i in range(1, 255))
PARKED = b"ok | a=100 | image 150\n"
FULL = b"error server-full\n"

# What a connection may send before it's left open, with none of its replies read.
HABITS = [b"", b"\n", b"move a", b"layout\n", b"layout\nmove a", b"layout\n" * 5000, b"junk\n"]


@contextmanager
def small_server():
    def limit_files():
        resource.setrlimit(resource.RLIMIT_NOFILE, (MAX_FILES, MAX_FILES))

    server = subprocess.Popen(COMMAND, stdout=subprocess.PIPE, text=True, preexec_fn=limit_files)
    try:
        assert server.stdout.readline() == f"listening on 127.0.0.1:{PORT}\n"
        yield
    finally:
        server.kill()
        server.wait()


class Student:
    """Sits at a machine of their own, unless one is given."""

    def __init__(self, machine=None):
        source = (machine or next(MACHINES), 0)
        self.socket = socket.create_connection(("127.0.0.1", PORT), 30, source_address=source)
        self.replies = self.socket.makefile("rb")

    def ask(self, text):
        self.socket.sendall(text)
        return self.replies.readline()

    def close(self):
        self.replies.close()
        self.socket.close()


def fill():
    """Returns the students who got in before the first one was turned away."""
    students = []
    for _ in range(MAX_FILES):
        student = Student()
        reply = student.ask(b"layout\n")
        if reply == FULL:
            assert len(students) >= MAX_FILES // 2, len(students)
            return students
        assert reply == PARKED, reply
        students.append(student)
    raise AssertionError("nobody was turned away")


def check_turned_away(students):
    """A newcomer is told why, moves nothing, and disturbs nobody who's at work."""
    newcomer = Student()
    assert newcomer.ask(b"move a 500\n") == FULL
    assert newcomer.replies.read() == b""
    for student in students:
        assert student.ask(b"layout\n") == PARKED


def check_place_is_given_up(students, goodbye):
    """Once everyone has gone quiet, a newcomer takes the place of just one of them."""
    time.sleep(7)  # The listener lets a student be silent for 5 s.
    assert Student().ask(b"layout\n") == PARKED
    ended, _, _ = select.select([student.socket for student in students], [], [], 30)
    [evicted] = [student for student in students if student.socket in ended]
    assert evicted.replies.read() == goodbye


def hoard_places(habits):
    """Opens more connections from one machine than the server has room for."""
    hoard = []
    for habit in islice(cycle(habits), MAX_FILES):
        hoard.append(Student("127.0.2.1"))
        with suppress(ConnectionError):  # It may have been turned away already.
            hoard[-1].socket.sendall(habit)
        time.sleep(0.005)
    return hoard


def check_one_machine_harms_no_other():
    """Whatever a machine does with its connections, others' students keep their places or get in."""
    # Each has sent the first part, and still has to send the second.
    halves = [(b"", b"layout\n"), (b"layout\n", b""), (b"lay", b"out\n")] * 2
    students = [Student() for _ in halves]
    for student, (sent, _) in zip(students, halves):
        student.socket.sendall(sent)
    time.sleep(7)

    for habits in [[habit] for habit in HABITS] + [HABITS]:
        hoard = hoard_places(habits)
        with closing(Student()) as newcomer:
            assert newcomer.ask(b"layout\n") == PARKED, "a newcomer was kept out"
        for connection in hoard:
            connection.close()

    for student, (_, rest) in zip(students, halves):
        assert student.ask(rest) == PARKED, "a student lost their place"
        assert student.ask(b"layout\n") == PARKED, "a student lost their place"


def check_shared_address(room):
    """A class behind one address gets three quarters of the places, and other machines 8 each."""
    students = []
    for machine, places in [("127.0.2.1", room * 3 // 4), ("127.0.2.2", 8)]:
        for _ in range(places):
            students.append(Student(machine))
            assert students[-1].ask(b"layout\n") == PARKED
        assert Student(machine).ask(b"layout\n") == FULL
    for student in students:
        assert student.ask(b"layout\n") == PARKED


def check_port_in_use():
    """A second server would be a second bench, so it mustn't share the first one's address."""
    assert subprocess.run(COMMAND, capture_output=True, timeout=30).returncode == 1


with open("bench.json", "w") as file:
    lens = {"name": "a", "focal_length_um": 50, "width_um": 10, "park_um": 100}
    json.dump({"travel_min_um": 0, "travel_max_um": 999, "clearance_um": 5, "lenses": [lens]}, file)

with small_server():
    students = fill()
    room = len(students)
    check_turned_away(students)
    check_place_is_given_up(students, goodbye=b"")
    check_port_in_use()

# A student who's partway through a line is told why, and that line isn't carried out.
with small_server():
    students = fill()
    for student in students:
        student.socket.sendall(b"move a 500")
    check_place_is_given_up(students, goodbye=FULL)

with small_server():
    check_one_machine_harms_no_other()

with small_server():
    check_shared_address(room)
