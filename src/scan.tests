fn scan_of_row(width: grid.Side, min_volume: Int) -> Scan {
  Scan.new(Settings {
    grid: Grid { width, height: 1 },
    bone: DensityRange { low: 5, high: 7 },
    min_volume,
  })
}

fn volumes(pieces: [Piece]) -> List<Int> { pieces.map(piece => piece.volume) }

test "both ends of the range are bone, and what's denser isn't" {
  var scan = scan_of_row(6, 1)
  _ = scan.add_slice([4, 5, 6, 7, 8, 65535])
  (pieces, totals) = scan.finish()
  expect volumes(pieces) == [3]
  expect totals.bone_cells == 3
}

test "a region one cell short of the minimum is a speck" {
  var scan = scan_of_row(6, 3)
  _ = scan.add_slice([5, 5, 0, 5, 5, 5])
  expect volumes(scan.add_slice([0, 0, 0, 0, 0, 0])) == [3]
  expect scan.totals.pieces == Count { regions: 1, cells: 3 }
  expect scan.totals.specks == Count { regions: 1, cells: 2 }
}

test "small branches aren't discarded before they join" {
  var scan = scan_of_row(3, 5)
  _ = scan.add_slice([5, 0, 5])
  _ = scan.add_slice([5, 5, 5])
  (pieces, totals) = scan.finish()
  expect volumes(pieces) == [5]
  expect totals.specks == Count {}
}

test "a slice past the limit is refused, and changes nothing" {
  var scan = scan_of_row(1, 1)
  scan.totals.slices = max_slices - 1
  _ = scan.add_slice([5])
  before = copy scan.totals
  expect scan.add_slice([5]) fails TooManySlices {}
  expect scan.totals == before
}
