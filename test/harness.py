"""Starts the built server for the scripts, and talks to it."""
import contextlib
import os
import socket
import subprocess
import threading
import time
from pathlib import Path

PORT = int(os.environ["PORT"])
README = (Path(__file__).parent.parent / "README.md").read_text()


@contextlib.contextmanager
def server(memory):
    process = subprocess.Popen(
        [os.environ["PROGRAM"], "--listen", f"127.0.0.1:{PORT}"],
        env={**os.environ, "STET_MEMORY": memory},
        stdout=subprocess.PIPE,
    )
    try:
        assert process.stdout.readline().startswith(b"listening on ")
        yield process
    finally:
        process.terminate()
        status = process.wait(20)
    assert status == 0, status


def connect(source="127.0.0.1"):
    return socket.create_connection(("127.0.0.1", PORT), 120, (source, 0))


def read_lines(replies, until=None, pause=0, may_reset=False):
    """Returns the lines that arrive, without their line endings, which each must have.

    It reads to the end of the connection, or to a line that begins with `until`. It pauses for
    `pause` seconds after each hundred lines. A reset is an error, unless `may_reset` is set.
    """
    lines = []
    try:
        for line in replies:
            assert line.endswith("\n"), line[-100:]
            lines.append(line[:-1])
            if until and line.startswith(until):
                break
            if pause and len(lines) % 100 == 0:
                time.sleep(pause)
    except ConnectionResetError:
        if not may_reset:
            raise
    return lines


def talk(requests, ends_input=True, **reading):
    """Sends the requests on a new connection, while it reads the replies by `read_lines`."""
    with connect() as connection:

        def write():
            # The server may close the connection first, and then its replies show why.
            with contextlib.suppress(OSError):
                for request in requests:
                    connection.sendall(request)
                if ends_input:
                    connection.shutdown(socket.SHUT_WR)

        threading.Thread(target=write, daemon=True).start()
        return read_lines(connection.makefile(), **reading)


def raw_slice(densities):
    return b"slice bytes=%d\n" % len(densities) + densities


def scan_requests(settings, slices, format="u8"):
    """All the requests of a scan. Each of `slices` is already written in that format."""
    requests = (b"slice\n" + densities if format == "text" else raw_slice(densities) for densities in slices)
    return [f"scan {settings} format={format}\n".encode(), *requests, b"end\n"]


def scan(settings, slices, format="u8"):
    """Streams a whole scan, and returns the lines of the replies."""
    return talk(scan_requests(settings, slices, format))


def begin(connection, settings):
    """Asks to begin a scan, and returns the line that answers that."""
    connection.sendall(f"scan {settings}\n".encode())
    return connection.makefile().readline()


def map_of(lines):
    """Returns the entries of each row of the map of a scan that was completed."""
    assert lines[-1].startswith("done "), lines[-1]
    return [line.split(" ")[2:] for line in lines if line.startswith("map ")]


def checkerboards(side):
    """Two slices whose bone cells touch nothing, which is the most that a scan can hold."""
    even, odd = b"\1\0" * (side // 2), b"\0\1" * (side // 2)
    return [(even + odd) * (side // 2), (odd + even) * (side // 2)]


def one_checkerboard(side):
    """A scan up to its `end`, with a piece in every other cell."""
    start = f"scan width={side} height={side} bone=1..1 format=u8 min_volume=1\n"
    return start.encode() + raw_slice(checkerboards(side)[0])


# Each way for a client's input to end, with how the last line of the replies begins.
ENDINGS = [
    (b"end\n", "done "),
    (b"end\ndig\n", "error bad_command "),
    (b"end\n" + b"x" * 300, "error too_long "),
    (b"end\ndig\n" + bytes(16 << 20), "error bad_command "),
    (b"end\nscan width=1 height=1 bone=1..1\n", "error unfinished "),
]


def begin_unread_scan(last_input):
    """Sends all of a client's input. The server can write its 800 pieces, but the client can't receive them yet."""
    connection = socket.socket()
    connection.setsockopt(socket.SOL_SOCKET, socket.SO_RCVBUF, 4096)
    connection.settimeout(20)
    connection.connect(("127.0.0.1", PORT))
    connection.sendall(one_checkerboard(40) + last_input)
    connection.shutdown(socket.SHUT_WR)
    return connection


def finish_unread_scan(connection, last_line):
    """Reads at last, and checks that every piece arrives, and then a line that begins with `last_line`."""
    lines = read_lines(connection.makefile())
    assert sum(line.startswith("piece ") for line in lines) == 800 and lines[-1].startswith(last_line), lines[-1]
