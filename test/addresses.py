#!/usr/bin/env python3
"""How many places one address may hold: step 1 of README.md's "When the server is full"."""
import time
from contextlib import closing, suppress
from itertools import cycle, islice

from lab import MAX_FILES, PARKED, ROOM, Student, ended, is_turned_away, on_small_server, seat

# What a connection may send before it's left open, with none of its replies read.
HABITS = [b"", b"\n", b"move a", b"layout\n", b"layout\nmove a", b"layout\n" * 5000, b"junk\n"]


def hoard_places(habits):
    """Opens more connections from one machine than the server has room for."""
    hoard = []
    for habit in islice(cycle(habits), MAX_FILES):
        hoard.append(Student("127.0.2.1"))
        with suppress(ConnectionError):  # It may have been turned away already.
            hoard[-1].socket.sendall(habit)
        time.sleep(0.005)
    return hoard


def check_one_machine_harms_no_other():
    """Whatever a machine does with its connections, others' students keep their places or get in."""
    # Each has sent the first part, and still has to send the second.
    halves = [(b"", b"layout\n"), (b"layout\n", b""), (b"lay", b"out\n")] * 2
    students = [Student() for _ in halves]
    for student, (sent, _) in zip(students, halves):
        student.socket.sendall(sent)
    time.sleep(7)

    for habits in [[habit] for habit in HABITS] + [HABITS]:
        hoard = hoard_places(habits)
        with closing(Student()) as newcomer:
            assert newcomer.ask(b"layout\n") == PARKED, "a newcomer was kept out"
        for connection in hoard:
            connection.close()

    for student, (_, rest) in zip(students, halves):
        assert student.ask(rest) == PARKED, "a student lost their place"
        assert student.ask(b"layout\n") == PARKED, "a student lost their place"


def check_shared_address():
    """A class behind one address gets three quarters of the places, and other machines 8 each."""
    students = []
    for machine, places in [("127.0.2.1", ROOM * 3 // 4), ("127.0.2.2", 8)]:
        students += seat(places, machine)
        assert is_turned_away(machine)
    for student in students:
        assert student.ask(b"layout\n") == PARKED


def check_class_that_comes_late():
    """Once others have three quarters of the places, it gets 8, though more are free."""
    students = seat(ROOM * 3 // 4) + seat(8, "127.0.2.1")
    assert is_turned_away("127.0.2.1")
    students += seat(ROOM - len(students))
    assert is_turned_away()


def check_crowded_address():
    """However idle everyone is, an address with 8 connections gets no more, and another does."""
    students = seat(30, "127.0.2.1") + seat(7, "127.0.2.2") + seat(ROOM - 37)
    time.sleep(7)
    assert is_turned_away("127.0.2.1")
    students += seat(1, "127.0.2.2")
    assert len(ended(students)) == 1


on_small_server(check_one_machine_harms_no_other)
on_small_server(check_shared_address)
on_small_server(check_class_that_comes_late)
on_small_server(check_crowded_address)
