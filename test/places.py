#!/usr/bin/env python3
"""Who gets a place on a full server: steps 2 to 5 of README.md's "When the server is full".

addresses.py has step 1, and idle.py has when a student counts as idle.
"""
import time

from lab import FULL, PARKED, ROOM, Student, ended, is_turned_away, on_small_server, seat


def check_turned_away(students):
    """A newcomer is told why, moves nothing, and disturbs nobody who's at work."""
    newcomer = Student()
    assert newcomer.ask(b"move a 500\n") == FULL
    assert newcomer.replies.read() == b""
    for student in students:
        assert student.ask(b"layout\n") == PARKED


def check_place_is_given_up(students, goodbye):
    """Once everyone has gone quiet, a newcomer takes the place of just one of them."""
    time.sleep(7)  # The listener lets a student be silent for 5 s.
    assert Student().ask(b"layout\n") == PARKED
    [evicted] = ended(students)
    assert evicted.replies.read() == goodbye


def check_students_between_lines():
    """One who loses their place is told nothing."""
    students = seat(ROOM)
    check_turned_away(students)
    check_place_is_given_up(students, goodbye=b"")


def check_students_partway_through_a_line():
    """One who loses their place is told why, and that line isn't carried out."""
    students = seat(ROOM)
    assert is_turned_away()
    for student in students:
        student.socket.sendall(b"move a 500")
    check_place_is_given_up(students, goodbye=FULL)


def check_new_connections(count, sent):
    """Four or more who haven't yet sent a whole line can lose a place at once, and three can't."""
    working = seat(ROOM - count)
    new = [Student() for _ in range(count)]
    for student in new:
        student.socket.sendall(sent)
    time.sleep(0.5)
    if count < 4:
        assert is_turned_away()
    else:
        working += seat(1)
        [evicted] = ended(new)
        assert evicted.replies.read() == FULL
    for student in working:
        assert student.ask(b"layout\n") == PARKED


on_small_server(check_students_between_lines)
on_small_server(check_students_partway_through_a_line)
for count, sent in [(3, b""), (4, b""), (4, b"lay"), (ROOM, b"")]:
    on_small_server(check_new_connections, count, sent)
