"""Starts the built server for the scripts, and talks to it."""
import contextlib
import os
import socket
import subprocess
import threading

PORT = int(os.environ["PORT"])


@contextlib.contextmanager
def server(memory):
    process = subprocess.Popen(
        [os.environ["PROGRAM"], "--listen", f"127.0.0.1:{PORT}"],
        env={**os.environ, "STET_MEMORY": memory},
        stdout=subprocess.PIPE,
    )
    try:
        assert process.stdout.readline().startswith(b"listening on ")
        yield process
    finally:
        process.terminate()
        status = process.wait(20)
    assert status == 0, status


def connect(source="127.0.0.1"):
    return socket.create_connection(("127.0.0.1", PORT), 120, (source, 0))


def scan(settings, slices):
    """Streams a whole scan, and returns the lines of the replies."""
    requests = (raw_slice(densities) if "format=u" in settings else b"slice\n" + densities for densities in slices)
    return talk([f"scan {settings}\n".encode(), *requests, b"end\n"])


def raw_slice(densities):
    return b"slice bytes=%d\n" % len(densities) + densities


def talk(requests):
    """Sends the requests and ends the input, while it reads the replies. It returns their lines."""
    with connect() as connection:

        def write():
            for request in requests:
                connection.sendall(request)
            connection.shutdown(socket.SHUT_WR)

        threading.Thread(target=write, daemon=True).start()
        return connection.makefile().read().splitlines()


def checkerboards(side):
    """Two slices whose bone cells touch nothing, which is the most that a scan can hold."""
    even, odd = b"\1\0" * (side // 2), b"\0\1" * (side // 2)
    return [(even + odd) * (side // 2), (odd + even) * (side // 2)]
