#!/usr/bin/env python3
"""When a student on a full server counts as idle, and so may lose their place to a newcomer."""
import time

from lab import FULL, PARKED, ROOM, Student, back_up_replies, ended, is_turned_away
from lab import on_small_server, seat


def check_first_letter():
    """Beginning a line starts the 5 seconds again."""
    students = seat(ROOM)
    time.sleep(7)
    for student in students:
        student.socket.sendall(b"l")
    time.sleep(0.5)
    assert is_turned_away()
    time.sleep(7)
    students += seat(1)
    [evicted] = ended(students)
    assert evicted.replies.read() == FULL


def check_what_keeps_a_place():
    """A blank line does, but not more of the same line, or the start of a connection's first."""
    [typist, *working], latecomer = seat(ROOM - 1), Student()
    for letter in b"move a ":
        typist.socket.sendall(bytes([letter]))
        for student in working:
            student.socket.sendall(b"\n")
        time.sleep(1)
    latecomer.socket.sendall(b"l")
    time.sleep(0.1)
    working += seat(2)
    assert typist.replies.read() == FULL and latecomer.replies.read() == FULL
    assert is_turned_away()
    for student in working:
        assert student.ask(b"layout\n") == PARKED


def check_backed_up_replies():
    """They keep a place past the 5 seconds. slow/backed_up.py waits for the rest of the minute."""
    students = seat(ROOM)
    back_up_replies(students)
    time.sleep(13)
    assert is_turned_away()


on_small_server(check_first_letter)
on_small_server(check_what_keeps_a_place)
on_small_server(check_backed_up_replies)
