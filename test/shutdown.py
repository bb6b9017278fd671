#!/usr/bin/env python3
"""Stops the built server while it's busy, which a simulation can't, since work takes no time there."""
import contextlib
import os
import time
from concurrent.futures import ThreadPoolExecutor

from harness import connect, raw_slice, read_lines, server

GOODBYE = "error shutdown the server is stopping"
GRACE = 3  # The seconds that a connection gets after SIGTERM, before it's canceled.
DEADLINE = 4.5  # The seconds that the whole shutdown may take.
MAX_WAIT = 1  # The seconds that one client's map may keep another waiting.


def shutdown_during_a_large_slice():
    with server(memory="4G") as process, connect() as connection:
        replies = connection.makefile()
        connection.sendall(b"scan width=4096 height=4096 bone=1..1 format=u8\n")
        assert replies.readline() == "ready\n"
        connection.sendall(raw_slice(b"\1" * (4096 * 4096))[:-1])
        process.terminate()
        time.sleep(GRACE - 0.1)
        connection.sendall(b"\1")
        lines = read_lines(replies)
        assert lines in ([GOODBYE], ["ok z=0 open=1", GOODBYE]), lines
        process.wait(20)


@contextlib.contextmanager
def server_on_one_core(memory):
    cores = os.sched_getaffinity(0)
    os.sched_setaffinity(0, {max(cores)})
    with server(memory) as process:
        os.sched_setaffinity(0, cores)
        yield process


def shutdown_with_more_work_than_time():
    # These slices take seconds between them, and begin with a fraction of one left.
    solid = raw_slice(b"\1" * (4096 * 4096))
    with server_on_one_core(memory="16G") as process, contextlib.ExitStack() as stack:
        clients = []
        for source in ["127.0.0.1", "127.0.0.2"]:
            connection = stack.enter_context(connect(source))
            replies = connection.makefile()
            connection.sendall(b"scan width=4096 height=4096 bone=1..1 format=u8\n")
            assert replies.readline() == "ready\n"
            connection.sendall(solid)
            assert replies.readline() == "ok z=0 open=1\n"
            connection.sendall(solid[:-1])
            clients.append((connection, replies))
        process.terminate()
        stopped_at = time.monotonic()
        time.sleep(GRACE - 0.1)
        for connection, _ in clients:
            connection.sendall(b"\1")
        for _, replies in clients:
            lines = read_lines(replies)
            assert lines in ([GOODBYE], ["ok z=1 open=1", GOODBYE]), lines
        process.wait(20)
        took = time.monotonic() - stopped_at
        assert took < DEADLINE, took


def shutdown_during_the_largest_map():
    # The map takes seconds. First it's drawn beside another client, and then with no time left.
    start = b"scan width=4096 height=4096 bone=1..1 format=u8 max_air=none map=1 margin=100\n"
    start += raw_slice(b"\1" * (4096 * 4096))
    with server_on_one_core(memory="16G") as process, connect() as connection, connect("127.0.0.2") as neighbor:
        replies, neighbor_replies = connection.makefile(), neighbor.makefile()
        neighbor.sendall(b"scan width=1 height=1 bone=1..1\n")
        assert neighbor_replies.readline() == "ready\n"

        def count_map_lines():
            connection.sendall(start + b"end\n")
            return sum(line.startswith("map ") for line in read_lines(replies, until="done "))

        with ThreadPoolExecutor(1) as pool:
            line_count = pool.submit(count_map_lines)
            while not line_count.done():
                sent_at = time.monotonic()
                neighbor.sendall(b"slice\n0\n")
                assert neighbor_replies.readline().startswith("ok ")
                waited = time.monotonic() - sent_at
                assert waited < MAX_WAIT, waited
                time.sleep(0.01)
        assert line_count.result() == 4096

        connection.sendall(start)
        assert [replies.readline(), replies.readline()] == ["ready\n", "ok z=0 open=1\n"]
        connection.sendall(raw_slice(b"\0" * (4096 * 4096))[:-1])
        process.terminate()
        stopped_at = time.monotonic()
        time.sleep(GRACE - 0.4)
        connection.sendall(b"\0end\n")
        lines = read_lines(replies)
        assert lines[-1] == GOODBYE and not any(line.startswith("done ") for line in lines), lines[-1]
        process.wait(20)
        took = time.monotonic() - stopped_at
        assert took < DEADLINE, took


def shutdown_wherever_a_client_waits():
    small = b"scan width=2 height=1 bone=1..1 min_volume=1 format=u8\n"
    large = b"scan width=700 height=700 bone=1..1\n"  # An address has room for just one of these.
    whole = small + 2 * raw_slice(b"\1\1") + b"end\n"
    # Each client is answered before the next begins, so the last is left waiting for room.
    requests = [whole[:size] for size in range(len(small), len(whole) + 1)] + [large, whole + large]
    with server(memory="460M") as process, contextlib.ExitStack() as stack:
        clients = []
        for request in requests:
            connection = stack.enter_context(connect())
            connection.sendall(request)
            clients.append(connection.makefile())
            assert clients[-1].readline() == "ready\n"
        process.terminate()
        for request, replies in zip(requests, clients):
            lines = read_lines(replies)
            assert lines[-1:] == [GOODBYE], (request, lines)
            assert any(line.startswith("piece ") for line in lines) == request.startswith(whole), (request, lines)
        process.wait(20)


shutdown_wherever_a_client_waits()
shutdown_during_a_large_slice()
shutdown_with_more_work_than_time()
shutdown_during_the_largest_map()
