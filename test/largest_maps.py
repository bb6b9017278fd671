#!/usr/bin/env python3
"""Tries the built server on the largest and deepest maps, in cells and in millimetres."""
import time

from harness import connect, map_of, raw_slice, scan, server


def finest_map_with_the_widest_margin():
    # Two single cells, one in the middle and one in the far corner, lie over a layer of rock.
    side = 4096
    top = bytearray(side * side)
    top[2000 * side + 1000] = top[-1] = 1
    began = time.monotonic()
    lines = scan(
        "width=4096 height=4096 bone=1..1 min_volume=1 max_air=none map=1 margin=100",
        [bytes(top), bytes(side * side), b"\1" * (side * side)],
    )
    took = time.monotonic() - began
    assert took < 30, took
    assert lines[-1].startswith("done "), lines[-1]
    for y, line in enumerate(lines[-1 - side : -1]):
        row = ["0:3"] * side
        if 1900 <= y <= 2100:
            row[900:1101] = ["0:1"] * 201
        if y >= side - 101:
            row[-101:] = ["0:2"] * 101
        assert line == f"map y={y}..{y} {' '.join(row)}", y


def last_slice_is_answered_before_the_map_is_drawn():
    rock = b"\4" * (4096 * 4096)
    with connect() as connection:
        replies = connection.makefile()
        connection.sendall(b"scan width=4096 height=4096 bone=8..10 format=u8 max_air=1 min_volume=1 map=1 margin=100\n")
        connection.sendall(raw_slice(rock) + raw_slice(b"\x09" + rock[1:]))
        assert [replies.readline() for _ in range(3)] == ["ready\n", "ok z=0 open=0\n", "ok z=1 open=1\n"]
        connection.sendall(raw_slice(rock) + b"end\n")
        sent_at = time.monotonic()
        assert replies.readline() == "piece id=1 volume=1 x=0..0 y=0..0 z=1..1 center=0.00,0.00,1.00 depth=1\n"
        assert replies.readline() == "ok z=2 open=0\n"
        answered_at = time.monotonic()
        assert replies.readline().startswith("map y=0..0 0:1 ")
        # The map takes many times as long as the slice.
        for_slice, for_map = answered_at - sent_at, time.monotonic() - answered_at
        assert for_slice < for_map, (for_slice, for_map)


def map_of_the_deepest_piece():
    slices = [b"\0\1"] * 499_999 + [b"\1\0"]
    lines = scan("width=2 height=1 bone=1..1 min_volume=1 max_air=none map=1", slices)
    assert map_of(lines) == [["499999:2", "0:1"]], lines[-2:]


def longest_and_deepest_pieces_in_millimetres():
    slices = [b"\0\0\1"] * 499_999 + [b"\1\0\1"]
    for edge, length, depth, width in [
        ("10", "5000000.0", "4999990.0", "10.0"),
        ("9.999999", "4999999.5", "4999989.5", "10.0"),
        ("0.000001", "0.5", "0.4", "0.0"),  # That depth is 0.499999.
    ]:
        lines = scan(f"width=3 height=1 bone=1..1 min_volume=1 max_air=none map=1 cell_mm={edge}", slices)
        assert lines[-4].endswith(f" depth=499999 size_mm={width},{width},{width} depth_mm={depth}"), lines[-4:]
        assert lines[-3].endswith(f" depth=0 size_mm={width},{width},{length} depth_mm=0.0"), lines[-4:]
        assert lines[-2] == f"map y=0..0 {depth}:1 - 0.0:2", lines[-4:]


def widest_piece_and_finest_map_in_millimetres():
    side = 4096
    lines = scan(
        "width=4096 height=4096 bone=1..1 max_air=none map=1 cell_mm=10,0.02734,9.999999",
        [bytes(side * side), b"\1" * (side * side)],
    )
    assert lines[3].endswith(" depth=1 size_mm=40960.0,112.0,10.0 depth_mm=9.9"), lines[3]
    assert lines[4:-1] == [f"map y={y}..{y}" + " 9.9:1" * side for y in range(side)]
    assert lines[-1].startswith("done "), lines[-1]


with server(memory="4G"):
    finest_map_with_the_widest_margin()
    last_slice_is_answered_before_the_map_is_drawn()
    map_of_the_deepest_piece()
    longest_and_deepest_pieces_in_millimetres()
    widest_piece_and_finest_map_in_millimetres()
