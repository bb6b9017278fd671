test "three cells in an L are measured" {
  piece = Piece.of_cell(4, 7, 1, depth: 1)
    .joined(Piece.of_cell(5, 7, 1, depth: 1))
    .joined(Piece.of_cell(5, 7, 0, depth: 0))
  expect piece.volume == 3
  expect piece.depth == 0
  expect (piece.x.low, piece.x.high) == (4, 5)
  expect (piece.y.low, piece.y.high) == (7, 7)
  expect (piece.z.low, piece.z.high) == (0, 1)
  expect piece.center()[..].map(mean => mean.text()) == ["4.67", "7.00", "0.67"]
}

test "a center is rounded to hundredths, with halves going up" {
  expect mean(1, 8).text() == "0.13"
  expect mean(1, 201).text() == "0.00"
}

test "the order of joining doesn't matter" (cells: [(u32, u32, u32, u32); 3]) {
  [a, b, c] =
    cells[..].map(((x, y, z, depth)) => Piece.of_cell(x, y, z, depth)) else panic("there are three")
  expect a.joined(b).joined(c) == c.joined(b).joined(a)
}
