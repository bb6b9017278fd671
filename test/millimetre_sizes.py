#!/usr/bin/env python3
"""Tries `cell_mm` on the built server, with the largest numbers and the largest map."""
from harness import scan, server


def longest_and_deepest_pieces():
    slices = [b"\0\0\1"] * 499_999 + [b"\1\0\1"]
    for edge, length, depth, width in [
        ("10", "5000000.0", "4999990.0", "10.0"),
        ("9.999999", "4999999.5", "4999989.5", "10.0"),
        ("0.000001", "0.5", "0.4", "0.0"),  # That depth is 0.499999.
    ]:
        lines = scan(f"width=3 height=1 bone=1..1 min_volume=1 max_air=none map=1 cell_mm={edge}", slices)
        assert lines[-4].endswith(f" depth=499999 size_mm={width},{width},{width} depth_mm={depth}"), lines[-4:]
        assert lines[-3].endswith(f" depth=0 size_mm={width},{width},{length} depth_mm=0.0"), lines[-4:]
        assert lines[-2] == f"map y=0..0 {depth}:1 - 0.0:2", lines[-4:]


def widest_piece_and_finest_map():
    side = 4096
    lines = scan(
        "width=4096 height=4096 bone=1..1 max_air=none map=1 cell_mm=10,0.02734,9.999999",
        [bytes(side * side), b"\1" * (side * side)],
    )
    assert lines[3].endswith(" depth=1 size_mm=40960.0,112.0,10.0 depth_mm=9.9"), lines[3]
    assert lines[4:-1] == [f"map y={y}..{y}" + " 9.9:1" * side for y in range(side)]
    assert lines[-1].startswith("done "), lines[-1]


with server(memory="4G"):
    longest_and_deepest_pieces()
    widest_piece_and_finest_map()
