#!/usr/bin/env python3
"""Tries maps on the built server, at real sizes and with little memory."""
import time

from harness import begin, checkerboards, connect, map_of, raw_slice, scan, server, talk


def finest_map_with_the_widest_margin():
    # Two single cells, one in the middle and one in the far corner, lie over a layer of rock.
    side = 4096
    top = bytearray(side * side)
    top[2000 * side + 1000] = top[-1] = 1
    began = time.monotonic()
    lines = scan(
        "width=4096 height=4096 bone=1..1 min_volume=1 max_air=none map=1 margin=100",
        [bytes(top), bytes(side * side), b"\1" * (side * side)],
    )
    took = time.monotonic() - began
    assert took < 30, took
    assert lines[-1].startswith("done "), lines[-1]
    for y, line in enumerate(lines[-1 - side : -1]):
        row = ["0:3"] * side
        if 1900 <= y <= 2100:
            row[900:1101] = ["0:1"] * 201
        if y >= side - 101:
            row[-101:] = ["0:2"] * 101
        assert line == f"map y={y}..{y} {' '.join(row)}", y


def last_slice_is_answered_before_the_map_is_drawn():
    rock = b"\4" * (4096 * 4096)
    with connect() as connection:
        replies = connection.makefile()
        connection.sendall(b"scan width=4096 height=4096 bone=8..10 format=u8 max_air=1 min_volume=1 map=1 margin=100\n")
        connection.sendall(raw_slice(rock) + raw_slice(b"\x09" + rock[1:]))
        assert [replies.readline() for _ in range(3)] == ["ready\n", "ok z=0 open=0\n", "ok z=1 open=1\n"]
        connection.sendall(raw_slice(rock) + b"end\n")
        sent_at = time.monotonic()
        assert replies.readline() == "piece id=1 volume=1 x=0..0 y=0..0 z=1..1 center=0.00,0.00,1.00 depth=1\n"
        assert replies.readline() == "ok z=2 open=0\n"
        answered_at = time.monotonic()
        assert replies.readline().startswith("map y=0..0 0:1 ")
        # The map takes many times as long as the slice.
        for_slice, for_map = answered_at - sent_at, time.monotonic() - answered_at
        assert for_slice < for_map, (for_slice, for_map)


def deepest_piece():
    slices = [b"\0\1"] * 499_999 + [b"\1\0"]
    lines = scan("width=2 height=1 bone=1..1 min_volume=1 max_air=none map=1", slices)
    assert map_of(lines) == [["499999:2", "0:1"]], lines[-2:]


def scan_that_is_broken_off():
    request = b"scan width=5 height=2 bone=8..10 max_air=1 min_volume=2 map=1\n"
    for rows in ["44000 44000", "44440 44440", "94944 44444", "99944 44449", "44444 44444"]:
        request += b"slice\n" + "".join(" ".join(row) + "\n" for row in rows.split()).encode()
    whole = talk([request + b"end\n"])
    assert whole[-3:-1] == ["map y=0..0 2:1 3:1 1:1 - -", "map y=1..1 - - - - -"], whole
    lines = talk([request])
    assert lines == whole[:-3] + ["error unfinished the input stopped before the scan's end"], lines


def memory_does_not_grow_with_the_slices():
    # There are 39 million specks.
    settings = "width=256 height=256 bone=1..1 max_air=none map=256"
    assert map_of(scan(settings, checkerboards(256) * 600)) == [["-"]]
    # One region stays open, and comes back to each column 600 times.
    assert map_of(scan(settings, [b"\1" + bytes(65_535), b"\1" * 65_536] * 600)) == [["0:1"]]
    # Two million pieces end.
    lines = scan("width=8 height=1 bone=1..1 min_volume=1 max_air=none map=4", [b"\1\0" * 4, b"\0\1" * 4] * 250_000)
    assert map_of(lines) == [["0:1", "0:3"]]


def most_pieces_fit_in_their_room():
    lines = scan("width=1026 height=1026 bone=1..1 min_volume=1 max_air=none map=1", checkerboards(1026))
    assert map_of(lines)[-1][-2:] == ["1:1052676", "0:526338"]


def staircases_fit_in_their_room():
    # Every other row is full of staircases. Each takes a new column in each slice, and is still too
    # small for a piece after 49, so the map has to remember them all. The 50th makes pieces of them.
    def stairs(z):
        return (bytes((x - z) % 3 < 2 for x in range(400)) + bytes(400)) * 200

    settings = "width=400 height=400 bone=1..1 min_volume=100 max_air=none map=400"
    assert map_of(scan(settings, map(stairs, range(49)))) == [["-"]]
    assert map_of(scan(settings, map(stairs, range(50)))) == [["0:1"]]


def room_is_set_aside_for_the_map():
    settings = "width=280 height=280 bone=1..1 min_volume=100"
    with connect() as first, connect() as second, connect() as third:
        assert begin(first, settings) == "ready\n"
        assert begin(second, f"{settings} max_air=none map=1") == "error busy the server has no room, so try later\n"
        assert begin(third, settings) == "ready\n"


with server(memory="4G"):
    finest_map_with_the_widest_margin()
    last_slice_is_answered_before_the_map_is_drawn()
    deepest_piece()
    scan_that_is_broken_off()

with server(memory="48M"):
    memory_does_not_grow_with_the_slices()

with server(memory="286M"):  # That scan sets aside 281M.
    most_pieces_fit_in_their_room()

with server(memory="227M"):  # That scan sets aside 222M.
    staircases_fit_in_their_room()

with server(memory="460M"):  # An address may have 115M. These scans take 17M, or 109M with a map.
    room_is_set_aside_for_the_map()
