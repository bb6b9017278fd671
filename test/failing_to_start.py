#!/usr/bin/env python3
"""Checks the built server's exit codes when it can't start."""
import os
import subprocess

from harness import PORT, server


def exit_code(*arguments):
    return subprocess.run([os.environ["PROGRAM"], *arguments], capture_output=True, timeout=20).returncode


assert exit_code() == 2
assert exit_code("--listen", "nowhere") == 2
with server(memory="1G"):
    assert exit_code("--listen", f"127.0.0.1:{PORT}") == 1
