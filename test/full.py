#!/usr/bin/env python3
"""Fills the built server with students, and with one machine's hoard of connections."""
import subprocess
import time
from contextlib import closing, suppress
from itertools import cycle, islice

from lab import FULL, MAX_FILES, PARKED, Student, ended, fill, serving

# What a connection may send before it's left open, with none of its replies read.
HABITS = [b"", b"\n", b"move a", b"layout\n", b"layout\nmove a", b"layout\n" * 5000, b"junk\n"]


def check_turned_away(students):
    """A newcomer is told why, moves nothing, and disturbs nobody who's at work."""
    newcomer = Student()
    assert newcomer.ask(b"move a 500\n") == FULL
    assert newcomer.replies.read() == b""
    for student in students:
        assert student.ask(b"layout\n") == PARKED


def check_place_is_given_up(students, goodbye):
    """Once everyone has gone quiet, a newcomer takes the place of just one of them."""
    time.sleep(7)  # The listener lets a student be silent for 5 s.
    assert Student().ask(b"layout\n") == PARKED
    [evicted] = ended(students)
    assert evicted.replies.read() == goodbye


def hoard_places(habits):
    """Opens more connections from one machine than the server has room for."""
    hoard = []
    for habit in islice(cycle(habits), MAX_FILES):
        hoard.append(Student("127.0.2.1"))
        with suppress(ConnectionError):  # It may have been turned away already.
            hoard[-1].socket.sendall(habit)
        time.sleep(0.005)
    return hoard


def check_one_machine_harms_no_other():
    """Whatever a machine does with its connections, others' students keep their places or get in."""
    # Each has sent the first part, and still has to send the second.
    halves = [(b"", b"layout\n"), (b"layout\n", b""), (b"lay", b"out\n")] * 2
    students = [Student() for _ in halves]
    for student, (sent, _) in zip(students, halves):
        student.socket.sendall(sent)
    time.sleep(7)

    for habits in [[habit] for habit in HABITS] + [HABITS]:
        hoard = hoard_places(habits)
        with closing(Student()) as newcomer:
            assert newcomer.ask(b"layout\n") == PARKED, "a newcomer was kept out"
        for connection in hoard:
            connection.close()

    for student, (_, rest) in zip(students, halves):
        assert student.ask(rest) == PARKED, "a student lost their place"
        assert student.ask(b"layout\n") == PARKED, "a student lost their place"


def check_shared_address(room):
    """A class behind one address gets three quarters of the places, and other machines 8 each."""
    students = []
    for machine, places in [("127.0.2.1", room * 3 // 4), ("127.0.2.2", 8)]:
        for _ in range(places):
            students.append(Student(machine))
            assert students[-1].ask(b"layout\n") == PARKED
        assert Student(machine).ask(b"layout\n") == FULL
    for student in students:
        assert student.ask(b"layout\n") == PARKED


def check_port_in_use(server):
    """A second server would be a second bench, so it mustn't share the first one's address."""
    assert subprocess.run(server.args, capture_output=True, timeout=30).returncode == 1


with serving(max_files=MAX_FILES) as server:
    students = fill()
    room = len(students)
    check_turned_away(students)
    check_place_is_given_up(students, goodbye=b"")
    check_port_in_use(server)

# A student who's partway through a line is told why, and that line isn't carried out.
with serving(max_files=MAX_FILES):
    students = fill()
    for student in students:
        student.socket.sendall(b"move a 500")
    check_place_is_given_up(students, goodbye=FULL)

with serving(max_files=MAX_FILES):
    check_one_machine_harms_no_other()

with serving(max_files=MAX_FILES):
    check_shared_address(room)
