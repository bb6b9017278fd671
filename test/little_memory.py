#!/usr/bin/env python3
"""Checks that a scan that's too large for the built server's memory is told so."""
import contextlib
import re
import threading

from harness import checkerboards, connect, raw_slice, server

TOO_LARGE = re.compile(r"error too_large raise STET_MEMORY to at least (\d+M) for this scan\n")
OUT_OF_MEMORY = "error out_of_memory raise STET_MEMORY, and begin the scan again\n"


def replies_to(settings, slices):
    """Streams a raw scan, and returns the lines that arrive, even if the connection is then reset."""
    with connect() as connection:

        def write():
            with contextlib.suppress(OSError):
                connection.sendall(b"".join([f"scan {settings}\n".encode(), *map(raw_slice, slices), b"end\n"]))

        threading.Thread(target=write, daemon=True).start()
        lines = []
        with contextlib.suppress(ConnectionResetError):
            for line in connection.makefile():
                lines.append(line)
                if line.startswith("done "):
                    break
        return lines


def largest_map_is_refused_or_finished():
    settings = "width=4096 height=4096 bone=8..10 format=u8 max_air=1 min_volume=1 map=1 margin=100"
    rock = b"\4" * (4096 * 4096)
    slices = [rock, b"\x09" + rock[1:], rock]
    for memory in ["800M", "900M", "950M"]:
        with server(memory):
            lines = replies_to(settings, slices)
            assert len(lines) == 1 and TOO_LARGE.fullmatch(lines[0]), lines[-1:]
    with server("2G"):
        lines = replies_to(settings, slices)
        assert lines[-1] == "done slices=3 bone_cells=1 pieces=1 piece_cells=1 specks=0 speck_cells=0\n", lines[-1]


def scan_that_runs_out_is_told():
    with server("1G"):
        lines = replies_to("width=4096 height=4096 bone=1..1 format=u8", checkerboards(4096)[:1] * 2)
        assert lines == ["ready\n", "ok z=0 open=8388608\n", OUT_OF_MEMORY], lines
        lines = replies_to("width=1 height=1 bone=1..1 format=u8", [b"\1"])
        assert lines[-1] == "done slices=1 bone_cells=1 pieces=0 piece_cells=0 specks=1 speck_cells=1\n", lines


largest_map_is_refused_or_finished()
scan_that_runs_out_is_told()
