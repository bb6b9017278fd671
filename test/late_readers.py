#!/usr/bin/env python3
"""Checks that the built server keeps a connection open until its last lines have been received.

The system gives up on a closed socket's output within minutes. slow/steady_reader.py waits for that.
"""
import contextlib
import os
import time

from harness import ENDINGS, begin, begin_unread_scan, connect, finish_unread_scan, server


def open_files(process):
    return len(os.listdir(f"/proc/{process.pid}/fd"))


def becomes_true(test):
    deadline = time.monotonic() + 20
    while not test() and time.monotonic() < deadline:
        time.sleep(0.05)
    return test()


with server(memory="1G") as process, contextlib.ExitStack() as stack:
    with connect() as first:
        assert begin(first, "width=1 height=1 bone=1..1") == "ready\n"
        time.sleep(1)
        at_rest = open_files(process) - 1

    readers, leavers, stayers = (
        [stack.enter_context(begin_unread_scan(last_input)) for last_input, _ in ENDINGS] for _ in range(3)
    )
    time.sleep(4)  # The listener itself waits for 2 s.
    assert open_files(process) == at_rest + 3 * len(ENDINGS), open_files(process) - at_rest

    for connection, (_, last_line) in zip(readers, ENDINGS):
        finish_unread_scan(connection, last_line)
    for connection in readers + leavers:
        connection.close()
    assert becomes_true(lambda: open_files(process) == at_rest + len(stayers)), open_files(process) - at_rest

    # A shutdown doesn't wait for those that are left.
    process.terminate()
    process.wait(6)
