#!/usr/bin/env python3
"""Checks that a scan that's too large for the built server's memory is told so."""
import random
import re

from harness import checkerboards, scan_requests, server, talk

TOO_LARGE = re.compile(r"error too_large raise STET_MEMORY to at least (\d+M) for this scan")
OUT_OF_MEMORY = "error out_of_memory raise STET_MEMORY, and begin the scan again"


def scan_and_stay(settings, slices, format="u8", pause=0):
    """Sends a scan in one write, and keeps its input open. One that runs out of memory ends in a reset."""
    request = b"".join(scan_requests(settings, slices, format))
    return talk([request], ends_input=False, until="done ", pause=pause, may_reset=True)


def largest_map_is_refused_or_finished():
    settings = "width=4096 height=4096 bone=8..10 max_air=1 min_volume=1 map=1 margin=100"
    rock = b"\4" * (4096 * 4096)
    slices = [rock, b"\x09" + rock[1:], rock]
    for memory in ["800M", "900M", "950M"]:
        with server(memory):
            lines = scan_and_stay(settings, slices)
            assert len(lines) == 1 and TOO_LARGE.fullmatch(lines[0]), lines[-1:]
    with server("2G"):
        lines = scan_and_stay(settings, slices)
        assert lines[-1] == "done slices=3 bone_cells=1 pieces=1 piece_cells=1 specks=0 speck_cells=0", lines[-1]


def too_large_comes_after_earlier_replies_and_bad_settings():
    small = b"scan width=1 height=1 bone=8..10 min_volume=1\nslice\n9\nend\n"
    large = b"scan width=4096 height=4096 bone=8..10"
    with server("100M"):
        *replies, plain = talk([small + large + b"\n"])
        [without_air] = talk([large + b" map=1\n"])
        [mapped] = talk([large + b" map=1 max_air=1\n"])
    assert replies == [
        "ready",
        "ok z=0 open=1",
        "piece id=1 volume=1 x=0..0 y=0..0 z=0..0 center=0.00,0.00,0.00 depth=0",
        "done slices=1 bone_cells=1 pieces=1 piece_cells=1 specks=0 speck_cells=0",
    ], replies
    assert without_air == "error bad_setting map needs max_air, which may be none if the scan has no air", without_air
    # `stet build` asks for the first two, and a development build for the others.
    assert [plain, mapped] in [
        [f"error too_large raise STET_MEMORY to at least {limit} for this scan" for limit in limits]
        for limits in [("320M", "1088M"), ("427M", "1451M")]
    ], (plain, mapped)


def scan_that_runs_out_is_told():
    with server("1G"):
        lines = scan_and_stay("width=4096 height=4096 bone=1..1", checkerboards(4096)[:1] * 2)
        assert lines == ["ready", "ok z=0 open=8388608", OUT_OF_MEMORY], lines
        lines = scan_and_stay("width=1 height=1 bone=1..1", [b"\1"])
        assert lines[-1] == "done slices=1 bone_cells=1 pieces=0 piece_cells=0 specks=1 speck_cells=1", lines


def plain_rock_finishes_in_the_memory_that_it_asks_for():
    rng = random.Random(1)
    for map_settings in ["", "map=1 margin=100", "map=2", "map=4096"] * 3:
        # These are all too large for 16M, which is the least that a server can have.
        width, height = rng.sample([rng.randint(1000, 4096), rng.randint(1000, 1500)], 2)
        format, cell = rng.choice([("u8", b"\4"), ("u16le", b"\4\0")])
        settings = f"width={width} height={height} bone=8..10 max_air=1 {map_settings}"
        with server("16M"):
            lines = scan_and_stay(settings, [], format)
        assert lines and (hint := TOO_LARGE.fullmatch(lines[0])), (settings, lines[:1])
        with server(hint[1]):
            for _ in range(2):
                lines = scan_and_stay(settings, [cell * (width * height)] * 3, format)
                assert lines[-1].startswith("done slices=3 "), (settings, hint[1], lines[-1])


def wherever_memory_runs_out_a_reader_gets_right_lines_and_then_the_reason():
    # The first two slices leave a slow reader far behind, and those after them need ever more memory.
    first, second = checkerboards(300)
    rock = bytes(len(first))
    slices = [first[:9000] + rock[9000:], rock, first, second, first]
    settings = "width=300 height=300 bone=1..1 min_volume=1 max_air=0 map=1"
    with server("1G"):
        whole = scan_and_stay(settings, slices)
    assert whole[-1].startswith("done "), whole[-1]
    stops = 0
    for megabytes in range(16, 32, 2):
        with server(f"{megabytes}M"):
            for pause in [0, 0.03] if megabytes == 16 else [0]:
                lines = scan_and_stay(settings, slices, pause=pause)
                if lines != whole:
                    assert lines[-1:] == [OUT_OF_MEMORY], (megabytes, pause, lines[-1:])
                    assert lines[:-1] == whole[: len(lines) - 1] and "ok z=1 open=0" in lines, (megabytes, pause)
                    stops += 1
    assert stops >= 2, stops


largest_map_is_refused_or_finished()
too_large_comes_after_earlier_replies_and_bad_settings()
scan_that_runs_out_is_told()
plain_rock_finishes_in_the_memory_that_it_asks_for()
wherever_memory_runs_out_a_reader_gets_right_lines_and_then_the_reason()
