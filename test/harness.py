"""Starts the built server for the scripts, and talks to it."""
import contextlib
import os
import socket
import subprocess
import threading

PORT = int(os.environ["PORT"])


@contextlib.contextmanager
def server(memory):
    process = subprocess.Popen(
        [os.environ["PROGRAM"], "--listen", f"127.0.0.1:{PORT}"],
        env={**os.environ, "STET_MEMORY": memory},
        stdout=subprocess.PIPE,
    )
    try:
        assert process.stdout.readline().startswith(b"listening on ")
        yield process
    finally:
        process.terminate()
        status = process.wait(20)
    assert status == 0, status


def connect(source="127.0.0.1"):
    return socket.create_connection(("127.0.0.1", PORT), 120, (source, 0))


def scan(settings, slices):
    """Streams a whole scan, and returns the lines of the replies."""
    requests = (raw_slice(densities) if "format=u" in settings else b"slice\n" + densities for densities in slices)
    return talk([f"scan {settings}\n".encode(), *requests, b"end\n"])


def raw_slice(densities):
    return b"slice bytes=%d\n" % len(densities) + densities


def talk(requests):
    """Sends the requests and ends the input, while it reads the replies. It returns their lines."""
    with connect() as connection:

        def write():
            for request in requests:
                connection.sendall(request)
            connection.shutdown(socket.SHUT_WR)

        threading.Thread(target=write, daemon=True).start()
        return connection.makefile().read().splitlines()


def checkerboards(side):
    """Two slices whose bone cells touch nothing, which is the most that a scan can hold."""
    even, odd = b"\1\0" * (side // 2), b"\0\1" * (side // 2)
    return [(even + odd) * (side // 2), (odd + even) * (side // 2)]


def one_checkerboard(side):
    """A scan up to its `end`, with a piece in every other cell."""
    start = f"scan width={side} height={side} bone=1..1 format=u8 min_volume=1\n"
    return start.encode() + raw_slice(checkerboards(side)[0])


# Each way for a client's input to end, with how the last line of the replies begins.
ENDINGS = [
    (b"end\n", "done "),
    (b"end\ndig\n", "error bad_command "),
    (b"end\n" + b"x" * 300, "error too_long "),
    (b"end\ndig\n" + bytes(16 << 20), "error bad_command "),
    (b"end\nscan width=1 height=1 bone=1..1\n", "error unfinished "),
]


def begin_unread_scan(last_input):
    """Sends all of a client's input. The server can write its 800 pieces, but the client can't receive them yet."""
    connection = socket.socket()
    connection.setsockopt(socket.SOL_SOCKET, socket.SO_RCVBUF, 4096)
    connection.settimeout(20)
    connection.connect(("127.0.0.1", PORT))
    connection.sendall(one_checkerboard(40) + last_input)
    connection.shutdown(socket.SHUT_WR)
    return connection
