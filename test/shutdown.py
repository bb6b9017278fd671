#!/usr/bin/env python3
"""Stops the built server while it's busy, which a simulation can't, since work takes no time there."""
import time

from harness import connect, server

GOODBYE = "error shutdown the server is stopping"
GRACE = 3.4  # The seconds that a connection gets after SIGTERM, before it's canceled.


def shutdown_during_a_large_slice():
    with server(memory="4G") as process, connect() as connection:
        replies = connection.makefile()
        connection.sendall(b"scan width=4096 height=4096 bone=1..1 format=u8\n")
        assert replies.readline() == "ready\n"
        connection.sendall(b"slice\n" + b"\1" * (4096 * 4096 - 1))
        process.terminate()
        time.sleep(GRACE - 0.1)
        connection.sendall(b"\1")
        lines = replies.read().splitlines()
        assert lines in ([GOODBYE], ["ok z=0 open=1", GOODBYE]), lines
        process.wait(20)


shutdown_during_a_large_slice()
