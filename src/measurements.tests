test "three cells in an L are measured" {
  whole = Measurements.of_cell(4, 7, 1, depth: 1)
    .joined(Measurements.of_cell(5, 7, 1, depth: 1))
    .joined(Measurements.of_cell(5, 7, 0, depth: 0))
  expect whole.volume == 3
  expect whole.depth == 0
  expect (whole.x.low, whole.x.high) == (4, 5)
  expect (whole.y.low, whole.y.high) == (7, 7)
  expect (whole.z.low, whole.z.high) == (0, 1)
  expect whole.center()[..].map(mean => mean.text()) == ["4.67", "7.00", "0.67"]
}

test "a center is rounded to hundredths, with halves going up" {
  expect mean(1, 8).text() == "0.13"
  expect mean(1, 201).text() == "0.00"
}

test "the center of the largest piece that a scan can have doesn't overflow" {
  volume = 4096 * 4096 * 500_000
  side = Extent { low: 0, high: 4095, sum: volume / 2 * 4095 }
  z = Extent { low: 0, high: 499_999, sum: volume / 2 * 499_999 }
  expect Measurements { volume, x: side, y: side, z, depth: 0 }.center()[..]
      .map(mean => mean.text())
    == ["2047.50", "2047.50", "249999.50"]
}

test "the order of joining doesn't matter" (cells: [(u32, u32, u32, u32); 3]) {
  [a, b, c] = cells[..].map(((x, y, z, depth)) => Measurements.of_cell(x, y, z, depth))
    else panic("there are three")
  expect a.joined(b).joined(c) == c.joined(b).joined(a)
}
