#!/usr/bin/env python3
"""Tries the built server on the largest slices, the most regions, the most slices and many clients."""
from concurrent.futures import ThreadPoolExecutor

from harness import checkerboards, scan, server


def largest_slices_in_each_format():
    for name, row in [("u8", b"\xff" * 4096), ("u16le", b"\xff" * 8192), ("text", b"65535 " * 4096 + b"\n")]:
        lines = scan("width=4096 height=4096 bone=255..65535", [row * 4096], name)
        assert lines[2] == (
            "piece id=1 volume=16777216 x=0..4095 y=0..4095 z=0..0 center=2047.50,2047.50,0.00 depth=0"
        ), lines


def most_regions():
    lines = scan("width=4096 height=4096 bone=1..1", checkerboards(4096))
    assert lines[1:] == [
        "ok z=0 open=8388608",
        "ok z=1 open=8388608",
        "done slices=2 bone_cells=16777216 pieces=0 piece_cells=0 specks=16777216 speck_cells=16777216",
    ], lines


def most_slices():
    lines = scan("width=1 height=1 bone=1..1", [b"\1"] * 500_000)
    assert lines[-2] == (
        "piece id=1 volume=500000 x=0..0 y=0..0 z=0..499999 center=0.00,0.00,249999.50 depth=0"
    ), lines[-2:]
    lines = scan("width=1 height=1 bone=1..1", [b"\1"] * 500_001)
    assert lines[-2:] == ["ok z=499999 open=1", "error too_many_slices the limit is 500000"], lines[-2:]


def many_clients_at_once():
    def rod_volume(length):
        lines = scan("width=8 height=8 bone=1..1", [b"\1" * 64] * length)
        return lines[-2].split()[2]

    with ThreadPoolExecutor(100) as pool:
        volumes = list(pool.map(rod_volume, range(1, 101)))
    assert volumes == [f"volume={64 * length}" for length in range(1, 101)], volumes


with server(memory="4G"):
    largest_slices_in_each_format()
    most_regions()
    most_slices()
    many_clients_at_once()
