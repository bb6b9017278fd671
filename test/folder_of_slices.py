#!/usr/bin/env python3
"""Streams folders of raw slices by the commands that README.md gives, including damaged folders."""
import re
import struct
import subprocess
import tempfile
from pathlib import Path

from harness import PORT, README, server

RECIPE = re.search(r"To stream a folder.*?\n\n(.*?)\n\n", README, re.DOTALL)[1]
ROCK, BONE = 10_000, 40_000


def stream_folder(side, files):
    """Returns the lines of the replies."""
    commands = RECIPE.replace("7070", str(PORT)).replace("512", str(side))
    with tempfile.TemporaryDirectory() as folder:
        Path(folder, "slices").mkdir()
        for z, contents in enumerate(files):
            Path(folder, "slices", f"{z:03}.raw").write_bytes(contents)
        ran = subprocess.run(["bash", "-c", commands], cwd=folder, capture_output=True, text=True, timeout=60)
    return ran.stdout.splitlines()


def slice_with_bone_at(side, cells):
    return struct.pack(f"<{side * side}H", *(BONE if cell in cells else ROCK for cell in range(side * side)))


def file_cut_short_does_not_end_a_piece():
    # One rod runs through all five slices, in their last rows.
    rod = slice_with_bone_at(512, range(500 * 512, 500 * 512 + 8))
    assert stream_folder(512, [rod] * 5)[-2:] == [
        "piece id=1 volume=40 x=0..7 y=500..500 z=0..4 center=3.50,500.00,2.00 depth=0",
        "done slices=5 bone_cells=40 pieces=1 piece_cells=40 specks=0 speck_cells=0",
    ]
    lines = stream_folder(512, [rod, rod, rod[:262_144], rod, rod])
    assert lines[:-1] == ["ready", "ok z=0 open=1", "ok z=1 open=1"], lines
    assert lines[-1].startswith("error bad_slice "), lines


def only_whole_files_are_answered():
    # Each file of bone is a piece, which the next file ends. Any file may have any wrong size, up
    # to more than two slices and the command between them.
    files = [slice_with_bone_at(3, range(9)), slice_with_bone_at(3, [])] * 2
    whole = stream_folder(3, files)
    assert whole[-1] == "done slices=4 bone_cells=18 pieces=2 piece_cells=18 specks=0 speck_cells=0", whole
    answered = ["ready"]
    for z, contents in enumerate(files):
        for size in range(3 * len(contents)):
            if size != len(contents):
                lines = stream_folder(3, [*files[:z], (3 * contents)[:size], *files[z + 1 :]])
                assert lines[:-1] == answered and lines[-1].startswith("error bad_slice "), (z, size, lines)
        answered = whole[: whole.index(f"ok z={z} open={1 - z % 2}") + 1]


with server(memory="1G"):
    only_whole_files_are_answered()
    file_cut_short_does_not_end_a_piece()
