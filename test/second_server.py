#!/usr/bin/env python3
"""A second server would be a second bench, so it mustn't share the first one's address."""
import subprocess

from lab import serving

with serving() as first:
    assert subprocess.run(first.args, capture_output=True, timeout=30).returncode == 1
