import random
import ./flood_fill
import ./measurements { Extent }
import ./slices { bone_cells, random_slices }

// Returns the regions that each slice ends, and then those that the end of the scan does.
fn follow(grid: Grid, slices: [List<Bool>]) -> List<List<Region>> {
  var regions = Regions.new(grid), ended = List<List<Region>>()
  flat = Surface.new(grid)
  for z, is_bone in slices {
    ended.push(regions.add_slice(Slice { z: u32(z), is_bone, surface: flat }))
  }

  ended.push(regions.finish())
  ended
}

// The same for drawn slices, in which # is bone and / divides the rows. It returns the volumes.
fn volumes(pictures: [Str]) -> List<List<Int>> {
  rows = pictures[0].split('/').list()
  slices = pictures.map(picture => picture.replace("/", "").bytes.map(mark => mark == '#'))
  follow(Grid { width: rows[0].size, height: rows.size }, slices)
    .map(ended => ended.map(region => region.volume))
}

test "branches that meet later are one region" {
  expect volumes(["#.#", "#.#", "###", "..."]) == [[], [], [], [7], []]
}

test "a region that forks stays open until its last branch ends" {
  expect volumes(["###", "#.#", "..#", "...", "..."]) == [[], [], [], [6], [], []]
}

test "a chain of joins in one slice makes one region" {
  expect volumes(["#.###.#", "###.###"]) == [[], [], [11]]
}

test "cells don't touch at an edge, or around the end of a row" {
  expect volumes(["#./.#"]) == [[], [1, 1]]
  expect volumes([".#/#."]) == [[], [1, 1]]
  expect volumes(["#.", ".#"]) == [[], [1], [1]]
}

test "a region inside a shell is separate from it" {
  wall = "#####/#####/#####/#####/#####"
  ring = "#####/#...#/#...#/#...#/#####"
  core = "#####/#...#/#.#.#/#...#/#####"
  expect volumes([wall, ring, core, ring, wall]) == [[], [], [], [1], [], [98]]
}

fn extent_of(coordinates: [Int]) -> Extent {
  Extent {
    low: u32(flood_fill.lowest(coordinates)),
    high: u32(flood_fill.highest(coordinates)),
    sum: coordinates.sum(),
  }
}

fn expect_same_as_flood_fill(grid: Grid, slices: [List<Bool>]) {
  var expected = List.filled(slices.size + 1, List<Region>())
  for cells in flood_fill.regions_of(bone_cells(grid, slices)) {
    expected[flood_fill.last_slice(cells) + 1].push(Region {
      volume: cells.size,
      x: extent_of(cells.map(cell => cell.x)),
      y: extent_of(cells.map(cell => cell.y)),
      z: extent_of(cells.map(cell => cell.z)),
      depth: u32(flood_fill.lowest(cells.map(cell => cell.z))),  // The surface is flat here.
    })
  }

  expect follow(grid, slices) == expected
}

test "every block of twelve cells agrees with a flood fill" {
  (width, height, slice_count) = each((3, 2, 2), (2, 3, 2), (2, 2, 3), (4, 1, 3), (1, 3, 4))
  size = width * height
  for bits in 0..1 << 12 {
    slices = List.filled_by(slice_count, z => {
      List.filled_by(size, cell => ((bits >> (z * size + cell)) & 1) == 1)
    })

    expect_same_as_flood_fill(Grid { width, height }, slices)
  }
}

test "random blocks agree with a flood fill" (seed: u32) {
  var rng = random.new(seed)
  grid = Grid { width: 1 + rng.below(10), height: 1 + rng.below(10) }
  percent = 10 + rng.below(60)  // Regions are most tangled when about a third of the block is bone.
  slice_count = rng.below(12)
  expect_same_as_flood_fill(grid, random_slices(edit rng, grid, slice_count, percent))
}
