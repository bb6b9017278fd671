#!/usr/bin/env python3
"""Checks how much memory the built server uses, how scans share it, and what they're told if it's too little."""
import random
import re

from harness import begin, checkerboards, connect, map_of, scan, scan_requests, server, talk

TOO_LARGE = re.compile(r"error too_large raise STET_MEMORY to at least (\d+M) for this scan")
OUT_OF_MEMORY = "error out_of_memory raise STET_MEMORY, and begin the scan again"


# Memory doesn't grow with the number of slices or pieces.


def scan_larger_than_memory():
    lines = scan("width=256 height=256 bone=1..1", checkerboards(256) * 600)
    assert lines[-1].endswith(" specks=39321600 speck_cells=39321600"), lines[-1]


def reported_pieces_are_not_kept():
    # These pieces would take 128M.
    slices = [b"\1\0" * 4, b"\0\1" * 4] * 250_000
    lines = scan("width=8 height=1 bone=1..1 min_volume=1", slices)
    assert lines[-1].endswith(" pieces=2000000 piece_cells=2000000 specks=0 speck_cells=0"), lines[-1]


def map_does_not_grow_with_the_slices():
    # There are 39 million specks.
    settings = "width=256 height=256 bone=1..1 max_air=none map=256"
    assert map_of(scan(settings, checkerboards(256) * 600)) == [["-"]]
    # One region stays open, and comes back to each column 600 times.
    assert map_of(scan(settings, [b"\1" + bytes(65_535), b"\1" * 65_536] * 600)) == [["0:1"]]
    # Two million pieces end.
    lines = scan("width=8 height=1 bone=1..1 min_volume=1 max_air=none map=4", [b"\1\0" * 4, b"\0\1" * 4] * 250_000)
    assert map_of(lines) == [["0:1", "0:3"]]


# A scan sets aside enough for the worst slices, and leaves room for others.


def worst_slices_fit_in_their_room():
    # The number of pieces is just over a power of two, so their lists have the most spare room.
    lines = scan("width=1026 height=1026 bone=1..1 min_volume=1", checkerboards(1026))
    assert lines[-3].startswith("piece id=1052675 "), lines[-3:]
    assert lines[-1].endswith(" pieces=1052676 piece_cells=1052676 specks=0 speck_cells=0"), lines[-1]


def most_pieces_fit_in_their_room_with_a_map():
    lines = scan("width=1026 height=1026 bone=1..1 min_volume=1 max_air=none map=1", checkerboards(1026))
    assert map_of(lines)[-1][-2:] == ["1:1052676", "0:526338"]


def staircases_fit_in_their_room():
    # Every other row is full of staircases. Each takes a new column in each slice, and is still too
    # small for a piece after 49, so the map has to remember them all. The 50th makes pieces of them.
    def stairs(z):
        return (bytes((x - z) % 3 < 2 for x in range(400)) + bytes(400)) * 200

    settings = "width=400 height=400 bone=1..1 min_volume=100 max_air=none map=400"
    assert map_of(scan(settings, map(stairs, range(49)))) == [["-"]]
    assert map_of(scan(settings, map(stairs, range(50)))) == [["0:1"]]


def one_address_cannot_take_all_the_room():
    settings = "width=700 height=700 bone=1..1"
    with connect() as first, connect() as second, connect("127.0.0.2") as neighbor:
        assert begin(first, settings) == "ready\n"
        assert begin(second, settings) == "error busy the server has no room, so try later\n"
        assert begin(neighbor, settings) == "ready\n"
        first.close()
        with connect() as third:
            assert begin(third, settings) == "ready\n"


def room_is_set_aside_for_the_map():
    settings = "width=280 height=280 bone=1..1 min_volume=100"
    with connect() as first, connect() as second, connect() as third:
        assert begin(first, settings) == "ready\n"
        assert begin(second, f"{settings} max_air=none map=1") == "error busy the server has no room, so try later\n"
        assert begin(third, settings) == "ready\n"


# A scan that's too large is told so. Each of these starts its own servers.


def scan_and_stay(settings, slices, format="u8", pause=0):
    """Sends a scan in one write, and keeps its input open. One that runs out of memory ends in a reset."""
    request = b"".join(scan_requests(settings, slices, format))
    return talk([request], ends_input=False, until="done ", pause=pause, may_reset=True)


def largest_map_is_refused_or_finished():
    settings = "width=4096 height=4096 bone=8..10 max_air=1 min_volume=1 map=1 margin=100"
    rock = b"\4" * (4096 * 4096)
    slices = [rock, b"\x09" + rock[1:], rock]
    for memory in ["800M", "900M", "950M"]:
        with server(memory):
            lines = scan_and_stay(settings, slices)
            assert len(lines) == 1 and TOO_LARGE.fullmatch(lines[0]), lines[-1:]
    with server("2G"):
        lines = scan_and_stay(settings, slices)
        assert lines[-1] == "done slices=3 bone_cells=1 pieces=1 piece_cells=1 specks=0 speck_cells=0", lines[-1]


def too_large_comes_after_earlier_replies_and_bad_settings():
    small = b"scan width=1 height=1 bone=8..10 min_volume=1\nslice\n9\nend\n"
    large = b"scan width=4096 height=4096 bone=8..10"
    with server("100M"):
        *replies, plain = talk([small + large + b"\n"])
        [without_air] = talk([large + b" map=1\n"])
        [mapped] = talk([large + b" map=1 max_air=1\n"])
    assert replies == [
        "ready",
        "ok z=0 open=1",
        "piece id=1 volume=1 x=0..0 y=0..0 z=0..0 center=0.00,0.00,0.00 depth=0",
        "done slices=1 bone_cells=1 pieces=1 piece_cells=1 specks=0 speck_cells=0",
    ], replies
    assert without_air == "error bad_setting map needs max_air, which may be none if the scan has no air", without_air
    # `stet build` asks for the first two, and a development build for the others.
    assert [plain, mapped] in [
        [f"error too_large raise STET_MEMORY to at least {limit} for this scan" for limit in limits]
        for limits in [("320M", "1088M"), ("427M", "1451M")]
    ], (plain, mapped)


def scan_that_runs_out_is_told():
    with server("1G"):
        lines = scan_and_stay("width=4096 height=4096 bone=1..1", checkerboards(4096)[:1] * 2)
        assert lines == ["ready", "ok z=0 open=8388608", OUT_OF_MEMORY], lines
        lines = scan_and_stay("width=1 height=1 bone=1..1", [b"\1"])
        assert lines[-1] == "done slices=1 bone_cells=1 pieces=0 piece_cells=0 specks=1 speck_cells=1", lines


def plain_rock_finishes_in_the_memory_that_it_asks_for():
    rng = random.Random(1)
    for map_settings in ["", "map=1 margin=100", "map=2", "map=4096"] * 3:
        # These are all too large for 16M, which is the least that a server can have.
        width, height = rng.sample([rng.randint(1000, 4096), rng.randint(1000, 1500)], 2)
        format, cell = rng.choice([("u8", b"\4"), ("u16le", b"\4\0")])
        settings = f"width={width} height={height} bone=8..10 max_air=1 {map_settings}"
        with server("16M"):
            lines = scan_and_stay(settings, [], format)
        assert lines and (hint := TOO_LARGE.fullmatch(lines[0])), (settings, lines[:1])
        with server(hint[1]):
            for _ in range(2):
                lines = scan_and_stay(settings, [cell * (width * height)] * 3, format)
                assert lines[-1].startswith("done slices=3 "), (settings, hint[1], lines[-1])


def wherever_memory_runs_out_a_reader_gets_right_lines_and_then_the_reason():
    # The first two slices leave a slow reader far behind, and those after them need ever more memory.
    first, second = checkerboards(300)
    rock = bytes(len(first))
    slices = [first[:9000] + rock[9000:], rock, first, second, first]
    settings = "width=300 height=300 bone=1..1 min_volume=1 max_air=0 map=1"
    with server("1G"):
        whole = scan_and_stay(settings, slices)
    assert whole[-1].startswith("done "), whole[-1]
    stops = 0
    for megabytes in range(16, 32, 2):
        with server(f"{megabytes}M"):
            for pause in [0, 0.03] if megabytes == 16 else [0]:
                lines = scan_and_stay(settings, slices, pause=pause)
                if lines != whole:
                    assert lines[-1:] == [OUT_OF_MEMORY], (megabytes, pause, lines[-1:])
                    assert lines[:-1] == whole[: len(lines) - 1] and "ok z=1 open=0" in lines, (megabytes, pause)
                    stops += 1
    assert stops >= 2, stops


with server(memory="48M"):
    scan_larger_than_memory()
    reported_pieces_are_not_kept()
    map_does_not_grow_with_the_slices()

with server(memory="230M"):  # That scan sets aside 225M.
    worst_slices_fit_in_their_room()

with server(memory="286M"):  # That scan sets aside 281M.
    most_pieces_fit_in_their_room_with_a_map()

with server(memory="227M"):  # That scan sets aside 222M.
    staircases_fit_in_their_room()

with server(memory="460M"):  # An address may have a quarter, and each of these scans takes 105M.
    one_address_cannot_take_all_the_room()

with server(memory="460M"):  # An address may have 115M. These scans take 17M, or 109M with a map.
    room_is_set_aside_for_the_map()

largest_map_is_refused_or_finished()
too_large_comes_after_earlier_replies_and_bad_settings()
scan_that_runs_out_is_told()
plain_rock_finishes_in_the_memory_that_it_asks_for()
wherever_memory_runs_out_a_reader_gets_right_lines_and_then_the_reason()
