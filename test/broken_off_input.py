#!/usr/bin/env python3
"""Checks what the built server answers to input that stops before its scan's end."""
from harness import raw_slice, server, talk


def slice_that_is_too_short():
    # It's short of the size that it gives. So it takes the "end" after it, and then the input runs out.
    start = b"scan width=4 height=4 bone=1..1 format=u8\n"
    lines = talk([start, raw_slice(b"\1" * 16), raw_slice(b"\0" * 16)[:-7], b"end\n"])
    assert lines == ["ready", "ok z=0 open=1", "error unfinished the input stopped before the scan's end"], lines


def input_that_stops_at_any_byte():
    # A region is open after each slice. Half of the last "55" would pass for rock, and end one.
    rows = [[55, 0, 55], [0, 0, 55], [55, 0, 55]]
    replies = [
        ["ok z=0 open=2"],
        ["piece id=1 volume=1 x=0..0 y=0..0 z=0..0 center=0.00,0.00,0.00 depth=0", "ok z=1 open=1"],
        ["ok z=2 open=2"],
    ]
    for name, encode in [
        ("text", lambda row: b"slice\n" + " ".join(map(str, row)).encode() + b"\n"),
        ("u8", lambda row: raw_slice(bytes(row))),
        ("u16le", lambda row: raw_slice(bytes(byte for density in row for byte in (density, 0)))),
    ]:
        sent = f"scan width=3 height=1 bone=55..55 min_volume=1 format={name}\n".encode()
        answered = ["ready"]
        for request, reply in [*zip(map(encode, rows), replies), (b"end\n", [])]:
            for size in range(len(request)):
                lines = talk([sent + request[:size]])
                assert lines == answered + ["error unfinished the input stopped before the scan's end"], lines
            sent += request
            answered += reply


def scan_that_is_broken_off_gets_no_map():
    request = b"scan width=5 height=2 bone=8..10 max_air=1 min_volume=2 map=1\n"
    for rows in ["44000 44000", "44440 44440", "94944 44444", "99944 44449", "44444 44444"]:
        request += b"slice\n" + "".join(" ".join(row) + "\n" for row in rows.split()).encode()
    whole = talk([request + b"end\n"])
    assert whole[-3:-1] == ["map y=0..0 2:1 3:1 1:1 - -", "map y=1..1 - - - - -"], whole
    lines = talk([request])
    assert lines == whole[:-3] + ["error unfinished the input stopped before the scan's end"], lines


with server(memory="4G"):
    slice_that_is_too_short()
    input_that_stops_at_any_byte()
    scan_that_is_broken_off_gets_no_map()
