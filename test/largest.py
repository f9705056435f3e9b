#!/usr/bin/env python3
"""Runs the built server on real sockets, with the largest benches and a crowd of students.

Every reply is checked against the thin lens equation, in exact fractions.
"""
import socket
import time
from concurrent.futures import ThreadPoolExecutor
from fractions import Fraction
from functools import lru_cache

from lab import PORT, serving, stop

LOWEST, HIGHEST = -(2**63), 2**63 - 1
NAMES = [f"lens-{i}".ljust(32, "x") for i in range(100)]
FOCAL_LENGTHS = [LOWEST + i if i % 3 == 0 else HIGHEST - i for i in range(100)]
PARKED = tuple((i - 50) * 2**57 for i in range(100))


class Bench:
    """`parked` has a place for each lens, or for the object and the screen as well."""

    def __init__(self, focal_lengths, parked, width=2**55 + 1, clearance=2**55):
        self.focal_lengths, self.parked = focal_lengths, tuple(parked)
        self.width, self.clearance = width, clearance
        self.is_lit = len(parked) > len(NAMES)
        self.names = ["object", *NAMES, "screen"] if self.is_lit else NAMES

    def file(self):
        file = {"travel_min_um": LOWEST, "travel_max_um": HIGHEST, "clearance_um": self.clearance}
        for name, position in zip(self.names, self.parked):
            file[name] = {"width_um": self.width, "park_um": position}
        lenses = [
            {"name": name, "focal_length_um": focal_length, **file.pop(name)}
            for name, focal_length in zip(NAMES, self.focal_lengths)
        ]
        return {**file, "lenses": lenses}

    def image_plane(self, lenses):
        image = None  # at infinity
        for position, focal_length in zip(lenses, self.focal_lengths):
            if image != position:
                arriving = 0 if image is None else 1 / (image - position)
                vergence = arriving + Fraction(1, focal_length)
                image = None if vergence == 0 else position + 1 / vergence
        return "infinity" if image is None else round(image)

    @lru_cache(maxsize=None)
    def object_image(self, positions):
        """Returns its position and its magnification. No light on these benches is parallel."""
        image, magnification = Fraction(positions[0]), Fraction(1)
        for position, focal_length in zip(positions[1:-1], self.focal_lengths):
            before = position - image
            after = 1 / (Fraction(1, focal_length) - 1 / before)
            image, magnification = position + after, magnification * -after / before
        return image, magnification

    @lru_cache(maxsize=None)
    def describe(self, positions):
        layout = " ".join(f"{name}={position}" for name, position in zip(self.names, positions))
        if not self.is_lit:
            return f"{layout} | image {self.image_plane(positions)}"
        image, magnification = self.object_image(positions)
        kind = "real" if image >= positions[-2] else "virtual"
        way_up = "upright" if magnification > 0 else "inverted"
        whole, decimals = divmod(round(1000 * abs(magnification)), 1000)
        return (
            f"{layout} | image {self.image_plane(positions[1:-1])}"
            f" | object-image {round(image)} {kind} {way_up} {whole}.{decimals:03}"
        )


class Student:
    def __init__(self, bench):
        self.bench = bench
        self.socket = socket.create_connection(("127.0.0.1", PORT), timeout=60)
        self.replies = self.socket.makefile()

    def send(self, command, times=1):
        self.socket.sendall(f"{command}\n".encode() * times)

    def receive(self):
        """Returns the next reply's status and positions."""
        status, rest = self.replies.readline().rstrip("\n").split(" | ", 1)
        positions = tuple(int(word.split("=")[1]) for word in rest.split(" | ")[0].split())
        assert rest == self.bench.describe(positions), rest
        return status, positions

    def ask(self, command):
        self.send(command)
        return self.receive()


def check_extremes(bench):
    student, names, parked = Student(bench), bench.names, bench.parked
    assert student.ask("layout") == ("ok", parked)
    assert student.ask(f"move {names[0]} {HIGHEST}") == (f"refused blocked-by {names[1]}", parked)
    assert student.ask(f"move {names[0]} {LOWEST}") == ("ok", (LOWEST, *parked[1:]))
    assert student.ask(f"move {names[-1]} {HIGHEST}") == ("ok", (LOWEST, *parked[1:-1], HIGHEST))
    assert student.ask(f"park {names[0]}") == ("ok", (*parked[:-1], HIGHEST))
    taken = (*parked[:-2], parked[-1], HIGHEST)
    assert student.ask(f"move {names[-2]} {parked[-1]}") == ("ok", taken)
    assert student.ask(f"park {names[-1]}") == (f"refused blocked-by {names[-2]}", taken)
    assert student.ask("park") == ("ok", parked)


def check_turns(bench, commands, before, after):
    """The commands are sent at once, and each takes a different carriage from its place in `before`
    to its place in `after`. So the nth to be carried out has to show n of them there."""
    students = [Student(bench) for _ in commands]
    for student, command in zip(students, commands):
        student.send(command)
    arrivals = []
    for carriage, student in enumerate(students):
        status, positions = student.receive()
        assert status == "ok" and positions[carriage] == after[carriage]
        assert all(position in places for position, *places in zip(positions, before, after))
        arrivals.append({i for i, position in enumerate(positions) if position == after[i]})
    arrivals.sort(key=len)
    assert all(earlier < later for earlier, later in zip(arrivals, arrivals[1:]))


def check_crowd(bench):
    """Each student nudges a different carriage, and then each parks theirs."""
    nudged = [position + 1 for position in bench.parked]
    moves = [f"move {name} {position}" for name, position in zip(bench.names, nudged)]
    check_turns(bench, moves, bench.parked, nudged)
    check_turns(bench, [f"park {name}" for name in bench.names], nudged, bench.parked)


def check_flood(bench, command, reply):
    """A student who sends a lot and reads nothing holds up nobody, and loses no reply."""
    flooder, count = Student(bench), 5000
    assert flooder.ask("park") == ("ok", bench.parked)
    with ThreadPoolExecutor() as pool:
        sending = pool.submit(flooder.send, command, count)
        other = Student(bench)
        for _ in range(200):
            assert other.ask(command) == reply
        for _ in range(count):
            assert flooder.receive() == reply
        sending.result()


def check_unfinished_file(bench):
    """A long file's last line has no newline, and its replies back up before they're read."""
    student, count = Student(bench), 5000
    assert student.ask("park") == ("ok", bench.parked)
    student.send("layout", count)
    student.socket.sendall(f"move {bench.names[0]} {LOWEST}".encode())
    student.socket.shutdown(socket.SHUT_WR)
    time.sleep(1)
    for _ in range(count):
        assert student.receive() == ("ok", bench.parked)
    assert student.replies.read() == "error unfinished-line\n"
    assert Student(bench).ask("layout") == ("ok", bench.parked)


def focused(bench, positions):
    return (*positions[:-1], round(bench.object_image(positions)[0]))


def check_crowd_focusing(bench):
    """Each student moves a lens and focuses, while the others' moves keep shifting the image."""
    students = [Student(bench) for _ in NAMES]
    assert students[0].ask("park") == ("ok", bench.parked)
    for student, name, position in zip(students, NAMES, bench.parked[1:]):
        student.send(f"move {name} {position + 2**40}\nfocus")
    for student in students:
        assert student.receive()[0] == "ok"
        status, positions = student.receive()
        assert status == "ok" and positions == focused(bench, positions)


def microscope():
    """Each lens has its object a micrometre outside its focal point, and magnifies 2^27 times. The
    last throws the image 2^80 micrometres."""
    focal_lengths, parked, image = [2**27] * 99 + [2**40], [0], 0
    for focal_length in focal_lengths:
        parked.append(image + focal_length + 1)
        image = parked[-1] + focal_length * (focal_length + 1)
    return Bench(focal_lengths, [*parked, HIGHEST], width=1, clearance=0)


plain = Bench(FOCAL_LENGTHS, PARKED)
with serving(plain.file()) as server:
    check_extremes(plain)
    check_crowd(plain)
    check_flood(plain, "layout", ("ok", PARKED))
    check_unfinished_file(plain)
    stop(server)

# The last lens is strong enough to put a real image on the rail.
lit = Bench([*FOCAL_LENGTHS[:-1], 2**58], (-51 * 2**57, *PARKED, 50 * 2**57))
with serving(lit.file()) as server:
    check_extremes(lit)
    check_crowd(lit)
    check_crowd_focusing(lit)
    check_flood(lit, "focus", ("ok", focused(lit, lit.parked)))
    stop(server)

far = microscope()
with serving(far.file()) as server:
    assert Student(far).ask("focus") == (f"refused outside-travel {LOWEST} {HIGHEST}", far.parked)
    stop(server)
