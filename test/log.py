#!/usr/bin/env python3
"""Floods the built server with refused moves, while its log is read late or never."""
import os
import pty
import re
import socket
import subprocess
import time
from concurrent.futures import ThreadPoolExecutor

from lab import PORT, serving, stop

COUNT = 50_000
REFUSED = b"refused outside-travel 0 999 | a=100 | image 150\n"
LOGGED = re.compile(r'info: move refused lens="a" target_um=-(\d+) outside_travel=0\.\.999\n')
LOST = re.compile(r"\((\d+) lines weren't written: .*\)\n")


def refuse(numbers):
    """Asks for a move to -n for each number n, and returns the longest wait for a refusal."""
    moves = "".join(f"move a -{number}\n" for number in numbers).encode()
    with socket.create_connection(("127.0.0.1", PORT), 30) as student, ThreadPoolExecutor() as pool:
        sending = pool.submit(student.sendall, moves)
        replies, longest = student.makefile("rb"), 0
        for _ in numbers:
            start = time.monotonic()
            assert replies.readline() == REFUSED
            longest = max(longest, time.monotonic() - start)
        sending.result()
    return longest


def flood():
    """Neither the student who floods the log nor the next one is held up by it."""
    assert refuse(range(1, COUNT)) < 3
    assert refuse([COUNT]) < 3


def tally(log):
    """Returns how many refusals a log has and how many it says it lost, which fill just its gaps."""
    logged = lost = 0
    for line in log:
        if gap := LOST.fullmatch(line):
            lost += int(gap[1])
        else:
            logged += 1
            refusal = LOGGED.fullmatch(line)
            assert refusal and int(refusal[1]) == logged + lost, line
    return logged, lost


def check_file():
    with open("log", "w") as file, serving(log=file) as server:
        flood()
        stop(server)
    with open("log") as file:
        assert tally(file) == (COUNT, 0)


def check_pipe_read_as_server_stops():
    with serving(log=subprocess.PIPE) as server:
        flood()
        server.terminate()
        logged, lost = tally(server.stderr)
        assert logged + lost == COUNT and logged > 10_000 and lost > 0, (logged, lost)
        assert server.wait(timeout=30) == 0


def check_pipe_read_while_server_runs():
    """The log picks up again, and says what it lost before its next line."""
    with ThreadPoolExecutor() as pool, serving(log=subprocess.PIPE) as server:
        flood()
        reading = pool.submit(server.stderr.readlines)
        time.sleep(3)
        refuse([COUNT + 1])
        server.terminate()
        log = reading.result(timeout=30)
        assert sum(tally(log)) == COUNT + 1
        assert LOST.fullmatch(log[-2]) and LOGGED.fullmatch(log[-1]), log[-2:]


def check_never_read(reader, writer):
    """Nor does such a log keep the server from stopping."""
    with serving(log=writer) as server:
        flood()
        stop(server)
    os.close(reader)
    os.close(writer)


def check_reader_gone():
    with serving(log=subprocess.PIPE) as server:
        server.stderr.close()
        flood()


check_file()
check_pipe_read_as_server_stops()
check_pipe_read_while_server_runs()
check_never_read(*os.pipe())
check_never_read(*pty.openpty())
check_reader_gone()
