#!/usr/bin/env python3
"""Runs each example that README.md shows with its output. folder_of_slices.py runs the other one."""
import re
import subprocess
import textwrap

from harness import PORT, README, server

BLOCK = r"((?:^    .*\n)+)"
examples = re.findall(rf"{BLOCK}\nIt prints:\n\n{BLOCK}", README, re.MULTILINE)
assert len(examples) == 3, len(examples)

with server(memory="1G"):
    for commands, output in examples:
        script = textwrap.dedent(commands).replace("7070", str(PORT))
        ran = subprocess.run(["bash", "-c", script], capture_output=True, text=True, timeout=60)
        assert ran.stdout == textwrap.dedent(output), (script, ran.stdout)
