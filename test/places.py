#!/usr/bin/env python3
"""Checks README.md's account of who keeps a place on a full server, and who gets one."""
import time

from lab import FULL, MAX_FILES, PARKED, ROOM, Student, back_up_replies, ended, is_turned_away
from lab import seat, serving


def check_new_connections(count, sent):
    """Four or more who haven't yet sent a whole line can lose a place at once, and three can't."""
    working = seat(ROOM - count)
    new = [Student() for _ in range(count)]
    for student in new:
        student.socket.sendall(sent)
    time.sleep(0.5)
    if count < 4:
        assert is_turned_away()
    else:
        working += seat(1)
        [evicted] = ended(new)
        assert evicted.replies.read() == FULL
    for student in working:
        assert student.ask(b"layout\n") == PARKED


def check_first_letter():
    """Beginning a line starts the 5 seconds again."""
    students = seat(ROOM)
    time.sleep(7)
    for student in students:
        student.socket.sendall(b"l")
    time.sleep(0.5)
    assert is_turned_away()
    time.sleep(7)
    students += seat(1)
    [evicted] = ended(students)
    assert evicted.replies.read() == FULL


def check_what_keeps_a_place():
    """A blank line does, but not more of the same line, or the start of a connection's first."""
    [typist, *working], latecomer = seat(ROOM - 1), Student()
    for letter in b"move a ":
        typist.socket.sendall(bytes([letter]))
        for student in working:
            student.socket.sendall(b"\n")
        time.sleep(1)
    latecomer.socket.sendall(b"l")
    time.sleep(0.1)
    working += seat(2)
    assert typist.replies.read() == FULL and latecomer.replies.read() == FULL
    assert is_turned_away()
    for student in working:
        assert student.ask(b"layout\n") == PARKED


def check_backed_up_replies():
    """They keep a place past the 5 seconds. slow/backed_up.py waits for the rest of the minute."""
    students = seat(ROOM)
    back_up_replies(students)
    time.sleep(13)
    assert is_turned_away()


def check_crowded_address():
    """However idle everyone is, an address with 8 connections gets no more, and another does."""
    students = seat(30, "127.0.2.1") + seat(7, "127.0.2.2") + seat(ROOM - 37)
    time.sleep(7)
    assert is_turned_away("127.0.2.1")
    students += seat(1, "127.0.2.2")
    assert len(ended(students)) == 1


def check_class_that_comes_late():
    """Once others have three quarters of the places, it gets 8, though more are free."""
    students = seat(ROOM * 3 // 4) + seat(8, "127.0.2.1")
    assert is_turned_away("127.0.2.1")
    students += seat(ROOM - len(students))
    assert is_turned_away()


for count, sent in [(3, b""), (4, b""), (4, b"lay"), (ROOM, b"")]:
    with serving(max_files=MAX_FILES):
        check_new_connections(count, sent)

for check in [
    check_first_letter,
    check_what_keeps_a_place,
    check_backed_up_replies,
    check_crowded_address,
    check_class_that_comes_late,
]:
    with serving(max_files=MAX_FILES):
        check()
