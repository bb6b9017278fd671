#!/usr/bin/env python3
"""Compares every reply with a flood fill, for large blocks that clients send at the same time."""
import random
import struct
from collections import defaultdict
from concurrent.futures import ThreadPoolExecutor
from itertools import product

from harness import scan, server


class Block:
    """Random bone, rock and cavities, under an uneven top that's up to `relief` slices down."""

    def __init__(self, seed, width, height, slice_count, format, relief=4, side=None, margin=0):
        rng = random.Random(seed)
        densest = 255 if format == "u8" else 65535
        self.air, self.low, self.high = sorted(rng.sample(range(0, densest, 2), 3))
        self.min_volume = rng.randint(1, 6)
        self.width, self.height, self.format = width, height, format
        self.side, self.margin = side, margin
        air, bone = (0, self.air), (self.low, self.high)
        # Regions are most tangled when about a third of the block is bone.
        kinds = [bone, bone, air, (self.air + 1, self.low - 1), (self.high + 1, densest), (densest, densest)]
        tops = [rng.randint(0, relief) for _ in range(width * height)]

        def density(kind):
            return rng.choice([*kind, rng.randint(*kind)])

        self.slices = [[density(air if z < top else rng.choice(kinds)) for top in tops] for z in range(slice_count)]

    def settings(self):
        return (
            f"width={self.width} height={self.height} bone={self.low}..{self.high} "
            f"max_air={self.air} min_volume={self.min_volume}"
        ) + (f" map={self.side} margin={self.margin}" if self.side else "")

    def encoded(self, densities):
        if self.format == "text":
            rows = [densities[at : at + self.width] for at in range(0, len(densities), self.width)]
            return "".join(" ".join(map(str, row)) + "\n" for row in rows).encode()
        return struct.pack(f"<{len(densities)}{'B' if self.format == 'u8' else 'H'}", *densities)

    def expected_lines(self):
        """All of the replies, but for the number of open regions, which would take a fill for each slice."""
        bone, surface = set(), {}
        for z, densities in enumerate(self.slices):
            for at, density in enumerate(densities):
                y, x = divmod(at, self.width)
                if density > self.air:
                    surface.setdefault((x, y), z)
                if self.low <= density <= self.high:
                    bone.add((x, y, z))

        ending_at = [[] for _ in self.slices]
        for cells in flood_fill(bone):
            ending_at[cells[0][2]].append(cells)

        lines, pieces, specks = ["ready"], [], []
        piece_cells = defaultdict(list)
        for z, regions in enumerate(ending_at):
            lines.append(f"ok z={z}")
            for cells in regions:
                if len(cells) < self.min_volume:
                    specks.append(len(cells))
                else:
                    pieces.append(len(cells))
                    lines.append(f"piece id={len(pieces)} {describe(cells, surface)}")
                    for x, y, level in cells:
                        piece_cells[x, y].append((level, len(pieces)))

        if self.side:
            lines += self.map_lines(piece_cells, surface)
        return lines + [
            f"done slices={len(self.slices)} bone_cells={len(bone)} pieces={len(pieces)} "
            f"piece_cells={sum(pieces)} specks={len(specks)} speck_cells={sum(specks)}"
        ]

    def map_lines(self, piece_cells, surface):
        """`piece_cells` has the z and the id of each column's cells of pieces."""

        def near(at, size):
            return range(max(at - self.margin, 0), min(at + self.margin + 1, size))

        def entry(columns):
            allowances = [
                (z - self.margin - surface[x, y], id)
                for x, y in columns
                for other in product(near(x, self.width), near(y, self.height))
                for z, id in piece_cells[other]
            ]
            if not allowances:
                return "-" if columns else "."
            least, id = min(allowances)
            return f"{max(least, 0)}:{id}"

        def squares(size):
            return [range(first, min(first + self.side, size)) for first in range(0, size, self.side)]

        for ys in squares(self.height):
            entries = [entry([at for at in product(xs, ys) if at in surface]) for xs in squares(self.width)]
            yield f"map y={ys[0]}..{ys[-1]} {' '.join(entries)}"


def flood_fill(bone):
    """Yields each region's cells, beginning with its first cell in its last slice."""
    unvisited = set(bone)
    for start in sorted(bone, key=lambda cell: (-cell[2], cell[1], cell[0])):
        if start in unvisited:
            unvisited.remove(start)
            cells = [start]
            for x, y, z in cells:
                for near in [(x - 1, y, z), (x + 1, y, z), (x, y - 1, z), (x, y + 1, z), (x, y, z - 1), (x, y, z + 1)]:
                    if near in unvisited:
                        unvisited.remove(near)
                        cells.append(near)
            yield cells


def describe(cells, surface):
    axes = list(zip(*cells))
    box = " ".join(f"{name}={min(axis)}..{max(axis)}" for name, axis in zip("xyz", axes))
    hundredths = [(200 * sum(axis) + len(cells)) // (2 * len(cells)) for axis in axes]
    center = ",".join(f"{mean // 100}.{mean % 100:02}" for mean in hundredths)
    depth = min(z - surface[x, y] for x, y, z in cells)
    return f"volume={len(cells)} {box} center={center} depth={depth}"


def check(block, slices, lines):
    replies = [line.split(" open=")[0] for line in scan(block.settings(), slices, block.format)]
    for reply, expected in zip(replies, lines):
        assert reply == expected, (block.settings(), reply, expected)
    assert len(replies) == len(lines), (block.settings(), replies[-1:])


# Slices of over 16,384 cells are interrupted for other clients. The rest take one measurement past
# what one byte or two could hold.
blocks = [
    Block(1, 4096, 5, 6, "text"),
    Block(2, 5, 4096, 6, "u16le"),
    Block(3, 150, 140, 7, "u8"),
    Block(4, 140, 150, 7, "u16le"),
    Block(5, 300, 70, 6, "text"),
    Block(6, 40, 41, 60, "u16le", relief=20),
    Block(7, 7, 6, 900, "u8", relief=600),
    Block(8, 2, 1, 140_000, "u16le", relief=140_000),
    Block(9, 4096, 5, 6, "u8", side=1),
    Block(10, 5, 4096, 6, "u8", side=2),
    Block(11, 150, 140, 7, "u16le", side=1, margin=1),
    Block(12, 7, 6, 900, "text", relief=600, side=1, margin=1),
]

# All of this is worked out first, so that the scans overlap.
scans = [(block, list(map(block.encoded, block.slices)), block.expected_lines()) for block in blocks]

with server(memory="4G"), ThreadPoolExecutor(2 * len(scans)) as pool:
    for result in [pool.submit(check, *each) for each in 2 * scans]:
        result.result()
