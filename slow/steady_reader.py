#!/usr/bin/env python3
"""Reads replies slowly, in real time. It takes ten minutes, so the gate doesn't run it.

    stet build && PROGRAM=tmp/main PORT=7070 slow/steady_reader.py
"""
import sys
import time
from pathlib import Path

sys.path.append(str(Path(__file__).parent.parent / "test"))
from harness import ENDINGS, begin_unread_scan, connect, finish_unread_scan, one_checkerboard, server


def steady_reader_gets_every_piece():
    with connect() as connection:
        connection.sendall(one_checkerboard(1000) + b"end\n")
        replies, lines = connection.makefile(), []
        while len(lines) < 500_003:
            lines.append(replies.readline())
            if len(lines) <= 25 * 120:
                time.sleep(1 / 25)
    assert [line.split()[1] for line in lines[2:-1]] == [f"id={id}" for id in range(1, 500_001)]
    assert lines[-1] == "done slices=1 bone_cells=500000 pieces=500000 piece_cells=500000 specks=0 speck_cells=0\n"


with server(memory="8G"):
    # Whichever way their input ends, these read nothing for nearly ten minutes.
    late_readers = [(begin_unread_scan(last_input), last_line) for last_input, last_line in ENDINGS]
    read_at = time.monotonic() + 570
    steady_reader_gets_every_piece()
    time.sleep(read_at - time.monotonic())
    for connection, last_line in late_readers:
        finish_unread_scan(connection, last_line)
