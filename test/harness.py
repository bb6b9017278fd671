"""Starts the built server for the scripts, and talks to it."""
import contextlib
import os
import socket
import subprocess
import threading

PORT = int(os.environ["PORT"])


@contextlib.contextmanager
def server(memory):
    process = subprocess.Popen(
        [os.environ["PROGRAM"], "--listen", f"127.0.0.1:{PORT}"],
        env={**os.environ, "STET_MEMORY": memory},
        stdout=subprocess.PIPE,
    )
    try:
        assert process.stdout.readline().startswith(b"listening on ")
        yield
    finally:
        process.terminate()
        status = process.wait(20)
    assert status == 0, status


def connect(source="127.0.0.1"):
    return socket.create_connection(("127.0.0.1", PORT), 120, (source, 0))


def scan(settings, slices):
    """Streams a whole scan while it reads the replies, and returns their lines."""
    with connect() as connection:

        def write():
            connection.sendall(f"scan {settings}\n".encode())
            for densities in slices:
                connection.sendall(b"slice\n" + densities)
            connection.sendall(b"end\n")
            connection.shutdown(socket.SHUT_WR)

        threading.Thread(target=write, daemon=True).start()
        return connection.makefile().read().splitlines()
