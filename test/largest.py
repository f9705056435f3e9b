#!/usr/bin/env python3
"""Runs the built server on real sockets, with the largest bench and a crowd of students.

Every reply is checked against the thin lens equation, in exact fractions.
"""
import json
import os
import socket
import subprocess
from concurrent.futures import ThreadPoolExecutor
from fractions import Fraction
from functools import lru_cache

PORT = int(os.environ["PORT"])
LOWEST, HIGHEST = -(2**63), 2**63 - 1
NAMES = [f"lens-{i}".ljust(32, "x") for i in range(100)]
FOCAL_LENGTHS = [LOWEST + i if i % 3 == 0 else HIGHEST - i for i in range(100)]
PARKED = tuple((i - 50) * 2**57 for i in range(100))


@lru_cache(maxsize=None)
def describe(positions):
    image = None  # at infinity
    for position, focal_length in zip(positions, FOCAL_LENGTHS):
        if image != position:
            vergence = Fraction(1, focal_length) + (0 if image is None else 1 / (image - position))
            image = None if vergence == 0 else position + 1 / vergence
    layout = " ".join(f"{name}={position}" for name, position in zip(NAMES, positions))
    return f"{layout} | image {'infinity' if image is None else round(image)}"


class Student:
    def __init__(self):
        self.socket = socket.create_connection(("127.0.0.1", PORT), timeout=60)
        self.replies = self.socket.makefile()

    def send(self, command, times=1):
        self.socket.sendall(f"{command}\n".encode() * times)

    def receive(self):
        """Returns the next reply's status and positions."""
        status, rest = self.replies.readline().rstrip("\n").split(" | ", 1)
        positions = tuple(int(word.split("=")[1]) for word in rest.split(" | ")[0].split())
        assert rest == describe(positions), rest
        return status, positions

    def ask(self, command):
        self.send(command)
        return self.receive()


def check_extremes():
    student = Student()
    assert student.ask("layout") == ("ok", PARKED)
    assert student.ask(f"move {NAMES[0]} {HIGHEST}") == (f"refused blocked-by {NAMES[1]}", PARKED)
    assert student.ask(f"move {NAMES[0]} {LOWEST}") == ("ok", (LOWEST, *PARKED[1:]))
    assert student.ask(f"move {NAMES[99]} {HIGHEST}") == ("ok", (LOWEST, *PARKED[1:99], HIGHEST))
    assert student.ask("park") == ("ok", PARKED)


def check_crowd():
    """Each student nudges a different lens, so the nth move's reply has to show n nudges."""
    students = [Student() for _ in NAMES]
    for student, name, position in zip(students, NAMES, PARKED):
        student.send(f"move {name} {position + 1}")
    nudged = []
    for lens, student in enumerate(students):
        status, positions = student.receive()
        assert status == "ok" and positions[lens] == PARKED[lens] + 1
        nudged.append({i for i in range(100) if positions[i] != PARKED[i]})
    nudged.sort(key=len)
    assert all(earlier < later for earlier, later in zip(nudged, nudged[1:]))


def check_flood():
    """A student who sends a lot and reads nothing holds up nobody, and loses no reply."""
    flooder, count = Student(), 5000
    assert flooder.ask("park") == ("ok", PARKED)
    with ThreadPoolExecutor() as pool:
        sending = pool.submit(flooder.send, "layout", count)
        other = Student()
        for _ in range(200):
            assert other.ask("layout") == ("ok", PARKED)
        for _ in range(count):
            assert flooder.receive() == ("ok", PARKED)
        sending.result()


with open("bench.json", "w") as file:
    lenses = [
        {"name": name, "focal_length_um": focal_length, "width_um": 2**55 + 1, "park_um": position}
        for name, focal_length, position in zip(NAMES, FOCAL_LENGTHS, PARKED)
    ]
    rail = {"travel_min_um": LOWEST, "travel_max_um": HIGHEST, "clearance_um": 2**55}
    json.dump({**rail, "lenses": lenses}, file)

command = [os.environ["PROGRAM"], "--listen", f"127.0.0.1:{PORT}", "--bench", "bench.json"]
server = subprocess.Popen(command, stdout=subprocess.PIPE, text=True)
try:
    assert server.stdout.readline() == f"listening on 127.0.0.1:{PORT}\n"
    check_extremes()
    check_crowd()
    check_flood()
    server.terminate()
    assert server.wait(timeout=20) == 0
finally:
    server.kill()
