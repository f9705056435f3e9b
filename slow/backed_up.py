#!/usr/bin/env python3
"""Students whose replies have backed up keep a full server's places for a minute, and no longer.

Run it with the built server's path in PROGRAM and a free port in PORT.
"""
import sys
import time
from pathlib import Path

sys.path.insert(0, str(Path(__file__).resolve().parent.parent / "test"))
from lab import ROOM, back_up_replies, is_turned_away, on_small_server, seat


def check_places_are_kept_for_a_minute():
    students = seat(ROOM)
    start = time.monotonic()
    back_up_replies(students)
    while is_turned_away():
        assert time.monotonic() - start < 75, "newcomers are still kept out"
        time.sleep(1)
    assert time.monotonic() - start > 55, "a student lost their place early"


on_small_server(check_places_are_kept_for_a_minute)
