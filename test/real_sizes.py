#!/usr/bin/env python3
"""Tries the built server on what a simulation can't show: real sockets, sizes and memory."""
from concurrent.futures import ThreadPoolExecutor

from harness import begin, checkerboards, connect, raw_slice, scan, server, talk


def largest_slices_in_each_format():
    for name, row in [("u8", b"\xff" * 4096), ("u16le", b"\xff" * 8192), ("text", b"65535 " * 4096 + b"\n")]:
        lines = scan("width=4096 height=4096 bone=255..65535", [row * 4096], name)
        assert lines[2] == (
            "piece id=1 volume=16777216 x=0..4095 y=0..4095 z=0..0 center=2047.50,2047.50,0.00 depth=0"
        ), lines


def most_regions():
    lines = scan("width=4096 height=4096 bone=1..1", checkerboards(4096))
    assert lines[1:] == [
        "ok z=0 open=8388608",
        "ok z=1 open=8388608",
        "done slices=2 bone_cells=16777216 pieces=0 piece_cells=0 specks=16777216 speck_cells=16777216",
    ], lines


def most_slices():
    lines = scan("width=1 height=1 bone=1..1", [b"\1"] * 500_000)
    assert lines[-2] == (
        "piece id=1 volume=500000 x=0..0 y=0..0 z=0..499999 center=0.00,0.00,249999.50 depth=0"
    ), lines[-2:]
    lines = scan("width=1 height=1 bone=1..1", [b"\1"] * 500_001)
    assert lines[-2:] == ["ok z=499999 open=1", "error too_many_slices the limit is 500000"], lines[-2:]


def scan_larger_than_memory():
    lines = scan("width=256 height=256 bone=1..1", checkerboards(256) * 600)
    assert lines[-1].endswith(" specks=39321600 speck_cells=39321600"), lines[-1]


def reported_pieces_are_not_kept():
    # These pieces would take 128M.
    slices = [b"\1\0" * 4, b"\0\1" * 4] * 250_000
    lines = scan("width=8 height=1 bone=1..1 min_volume=1", slices)
    assert lines[-1].endswith(" pieces=2000000 piece_cells=2000000 specks=0 speck_cells=0"), lines[-1]


def worst_slices_fit_in_their_room():
    # The number of pieces is just over a power of two, so their lists have the most spare room.
    lines = scan("width=1026 height=1026 bone=1..1 min_volume=1", checkerboards(1026))
    assert lines[-3].startswith("piece id=1052675 "), lines[-3:]
    assert lines[-1].endswith(" pieces=1052676 piece_cells=1052676 specks=0 speck_cells=0"), lines[-1]


def slice_that_is_too_short():
    # It's short of the size that it gives. So it takes the "end" after it, and then the input runs out.
    start = b"scan width=4 height=4 bone=1..1 format=u8\n"
    lines = talk([start, raw_slice(b"\1" * 16), raw_slice(b"\0" * 16)[:-7], b"end\n"])
    assert lines == ["ready", "ok z=0 open=1", "error unfinished the input stopped before the scan's end"], lines


def input_that_stops_at_any_byte():
    # A region is open after each slice. Half of the last "55" would pass for rock, and end one.
    rows = [[55, 0, 55], [0, 0, 55], [55, 0, 55]]
    replies = [
        ["ok z=0 open=2"],
        ["piece id=1 volume=1 x=0..0 y=0..0 z=0..0 center=0.00,0.00,0.00 depth=0", "ok z=1 open=1"],
        ["ok z=2 open=2"],
    ]
    for name, encode in [
        ("text", lambda row: b"slice\n" + " ".join(map(str, row)).encode() + b"\n"),
        ("u8", lambda row: raw_slice(bytes(row))),
        ("u16le", lambda row: raw_slice(bytes(byte for density in row for byte in (density, 0)))),
    ]:
        sent = f"scan width=3 height=1 bone=55..55 min_volume=1 format={name}\n".encode()
        answered = ["ready"]
        for request, reply in [*zip(map(encode, rows), replies), (b"end\n", [])]:
            for size in range(len(request)):
                lines = talk([sent + request[:size]])
                assert lines == answered + ["error unfinished the input stopped before the scan's end"], lines
            sent += request
            answered += reply


def many_clients_at_once():
    def rod_volume(length):
        lines = scan("width=8 height=8 bone=1..1", [b"\1" * 64] * length)
        return lines[-2].split()[2]

    with ThreadPoolExecutor(100) as pool:
        volumes = list(pool.map(rod_volume, range(1, 101)))
    assert volumes == [f"volume={64 * length}" for length in range(1, 101)], volumes


def one_address_cannot_take_all_the_room():
    settings = "width=700 height=700 bone=1..1"
    with connect() as first, connect() as second, connect("127.0.0.2") as neighbor:
        assert begin(first, settings) == "ready\n"
        assert begin(second, settings) == "error busy the server has no room, so try later\n"
        assert begin(neighbor, settings) == "ready\n"
        first.close()
        with connect() as third:
            assert begin(third, settings) == "ready\n"


with server(memory="4G"):
    largest_slices_in_each_format()
    most_regions()
    most_slices()
    slice_that_is_too_short()
    input_that_stops_at_any_byte()
    many_clients_at_once()

with server(memory="48M"):
    scan_larger_than_memory()
    reported_pieces_are_not_kept()

with server(memory="230M"):  # That scan sets aside 225M.
    worst_slices_fit_in_their_room()

with server(memory="460M"):  # An address may have a quarter, and each of these scans takes 105M.
    one_address_cannot_take_all_the_room()
