#!/usr/bin/env python3
"""Stops the built server while it's busy, which a simulation can't, since work takes no time there."""
import contextlib
import time

from harness import connect, server

GOODBYE = "error shutdown the server is stopping"
GRACE = 3.4  # The seconds that a connection gets after SIGTERM, before it's canceled.


def last_lines(replies):
    lines = []
    try:
        for line in replies:
            lines.append(line.removesuffix("\n"))
    except ConnectionResetError:
        lines.append("(reset)")
    return lines


def shutdown_during_a_large_slice():
    with server(memory="4G") as process, connect() as connection:
        replies = connection.makefile()
        connection.sendall(b"scan width=4096 height=4096 bone=1..1 format=u8\n")
        assert replies.readline() == "ready\n"
        connection.sendall(b"slice\n" + b"\1" * (4096 * 4096 - 1))
        process.terminate()
        time.sleep(GRACE - 0.1)
        connection.sendall(b"\1")
        lines = last_lines(replies)
        assert lines in ([GOODBYE], ["ok z=0 open=1", GOODBYE]), lines
        process.wait(20)


def shutdown_wherever_a_client_waits():
    small = b"scan width=2 height=1 bone=1..1 min_volume=1 format=u8\n"
    large = b"scan width=700 height=700 bone=1..1\n"  # An address has room for just one of these.
    whole = small + b"slice\n\1\1slice bytes=2\n\1\1end\n"
    # Each client is answered before the next begins, so the last is left waiting for room.
    requests = [whole[:size] for size in range(len(small), len(whole) + 1)] + [large, whole + large]
    with server(memory="460M") as process, contextlib.ExitStack() as stack:
        clients = []
        for request in requests:
            connection = stack.enter_context(connect())
            connection.sendall(request)
            clients.append(connection.makefile())
            assert clients[-1].readline() == "ready\n"
        process.terminate()
        for request, replies in zip(requests, clients):
            lines = last_lines(replies)
            assert lines[-1:] == [GOODBYE], (request, lines)
            assert any(line.startswith("piece ") for line in lines) == request.startswith(whole), (request, lines)
        process.wait(20)


shutdown_wherever_a_client_waits()
shutdown_during_a_large_slice()
