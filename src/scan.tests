import random
import tasks

fn scan_of_row(width: grid.Side, min_volume: Int) -> Scan {
  Scan.new(Settings {
    grid: Grid { width, height: 1 },
    bone: DensityRange { low: 5, high: 7 },
    min_volume,
  })
}

fn volumes(pieces: [Piece]) -> List<Int> { pieces.map(piece => piece.volume) }

test "both ends of the range are bone, and what's denser isn't" {
  var scan = scan_of_row(6, 1)
  _ = scan.add_slice([4, 5, 6, 7, 8, 65535])
  Finished { pieces, totals, .. } = scan.finish()
  expect volumes(pieces) == [3]
  expect totals.bone_cells == 3
}

test "a region one cell short of the minimum is a speck" {
  var scan = scan_of_row(6, 3)
  _ = scan.add_slice([5, 5, 0, 5, 5, 5])
  expect volumes(scan.add_slice([0, 0, 0, 0, 0, 0])) == [3]
  expect scan.totals.pieces == Count { regions: 1, cells: 3 }
  expect scan.totals.specks == Count { regions: 1, cells: 2 }
}

test "small branches aren't discarded before they join" {
  var scan = scan_of_row(3, 5)
  _ = scan.add_slice([5, 0, 5])
  _ = scan.add_slice([5, 5, 5])
  Finished { pieces, totals, .. } = scan.finish()
  expect volumes(pieces) == [5]
  expect totals.specks == Count {}
}

test "a slice past the limit is refused, and changes nothing" {
  var scan = scan_of_row(1, 1)
  scan.totals.slices = max_slices - 1
  _ = scan.add_slice([5])
  before = copy scan.totals
  expect scan.add_slice([5]) fails TooManySlices {}
  expect scan.totals == before
}

// Returns the depths of the pieces in a block that's one row thick. 0 is air, and 5 is bone.
fn depths(slices: [List<Density>], max_air: Density?) -> List<u32> {
  var scan = Scan.new(Settings { ..scan_of_row(slices[0].size, 1).settings, max_air })
  var pieces = List<Piece>()
  for densities in slices { pieces.append(scan.add_slice(densities)) }
  pieces.append(scan.finish().pieces)
  pieces.map(piece => piece.depth)
}

test "under a sloping surface, a piece's highest cell needn't be its shallowest" {
  slices: List<List<Density>> = [[1, 0, 0], [1, 1, 0], [5, 1, 0], [5, 1, 1], [5, 5, 5]]
  expect depths(slices, max_air: 0) == [1]
  expect depths(slices, max_air: none) == [2]
}

test "exposed bone has no depth, and a cavity isn't the surface" {
  expect depths([[0], [5]], max_air: 0) == [0]
  expect depths([[0], [1], [0], [5]], max_air: 0) == [2]
}

// A shutdown cancels a connection's task, and leaves it only a moment to say so.
test "a canceled task doesn't work through a large slice, whatever is in it" (seed: u32) {
  var rng = random.new(seed)
  grid = Grid { width: 130 + rng.below(40), height: 130 }
  var scan = Scan.new(Settings { ..scan_of_row(1, 1).settings, grid })
  percent = rng.below(101)
  densities =
    List.filled_by(grid.cell_count(), _ => Density(if rng.below(100) < percent { 5 } else { 0 }))
  for _ in 0..rng.below(2) { _ = scan.add_slice(densities) }

  var has_finished = false
  _ = tasks.within(1s, () => {
    _ = tasks.sleep(2s)
    _ = scan.add_slice(densities) catch _ { return }
    has_finished = true
  })

  expect not has_finished
}
