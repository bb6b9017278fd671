import random
import ./flood_fill
import ./regions { Slice }
import ./slices { bone_cells, random_slices }
import ./surface { Surface }

// It also checks that no column ever has more candidates than there's room for.
fn marks_of(grid: Grid, slices: [List<Bool>], min_volume: Int) -> List<Mark?> {
  var regions = Regions.new(grid), skyline = Skyline.new(grid, min_volume), piece_count = 0
  flat = Surface.new(grid)
  for z, is_bone in slices {
    ended = regions.add_slice(Slice { z: u32(z), is_bone, surface: flat })
    skyline.add_slice(regions, u32(z), piece_count)
    piece_count += ended.count(region => region.volume >= min_volume)

    var counts = List.filled(grid.cell_count(), 0)
    for candidate in skyline.candidates { counts[candidate.column] += 1 }
    expect counts.all(count => count <= max_candidates(min_volume))
  }

  skyline.finish(piece_count)
}

// The same for drawn slices of one row, in which # is bone. It returns each column's Z:ID.
fn drawn(pictures: [Str], min_volume: Int) -> Text {
  slices = pictures.map(picture => picture.bytes.map(cell => cell == '#'))
  marks_of(Grid { width: pictures[0].size, height: 1 }, slices, min_volume)
    .map(found => if found is some(mark) { "{mark.z}:{mark.id}" } else { "-" })
    .join(" ")
}

test "a speck doesn't hide the piece below it, even if it outlasts that piece's first cell" {
  expect drawn(["#", ".", "#", "#"], 2) == "2:1"
  expect drawn(["###.....", "#.......", "#.######", "........"], 6) == "- - 2:1 2:1 2:1 2:1 2:1 2:1"
}

test "a small branch counts once it grows, even over a piece that has ended" {
  expect drawn(["###......", "#........", "#.#######", "#........", "#........"], 7)
    == "0:2 0:2 0:2 2:1 2:1 2:1 2:1 2:1 2:1"
}

test "branches that join have the id of the whole" {
  expect drawn(["#.#.#", "#.#..", "###.."], 1) == "0:2 2:2 0:2 - 0:1"
}

test "a piece that keeps coming back to a column doesn't pile up candidates" {
  comb = List.filled_by(300, z => if z % 2 == 0 { "#." } else { "##" })
  expect drawn(comb, each(1, 2, 3, 99, 100)) == "0:1 1:1"
}

test "random blocks agree with a flood fill" (seed: u32) {
  var rng = random.new(seed)
  grid = Grid { width: 1 + rng.below(8), height: 1 + rng.below(8) }
  percent = 10 + rng.below(50)
  min_volume = 1 + rng.below(if rng.chance(0.5) { 10 } else { 100 })
  slice_count = rng.below(40)
  slices = random_slices(edit rng, grid, slice_count, percent)
  pieces = flood_fill.regions_of(bone_cells(grid, slices)).filter(cells => cells.size >= min_volume)

  var expected = List<Mark?>.filled(grid.cell_count(), none)
  for at, cells in pieces {
    for cell in cells {
      edit mark = expected[cell.y * grid.width + cell.x]
      if cell.z < (mark?.z else slices.size) { mark = Mark { z: cell.z, id: at + 1 } }
    }
  }

  expect marks_of(grid, slices, min_volume) == expected
}
