import ./measurements { Measurements }

fn cube(edge: Edge) -> CellSize { CellSize { x: edge, y: edge, z: edge } }

test "a size counts both ends of the box, by each axis's own edge" {
  piece = Measurements.of_cell(4, 7, 1, depth: 1).joined(Measurements.of_cell(5, 9, 5, depth: 5))
  expect CellSize { x: 0.1, y: 1, z: 10 }.size_of(piece) == [0.2, 3.0, 50.0]
}

test "a size is rounded to the nearest tenth, with halves going up" {
  cell = Measurements.of_cell(0, 0, 0, depth: 0)
  expect CellSize { x: 0.249999, y: 0.25, z: 0.35 }.size_of(cell) == [0.2, 0.3, 0.4]
  expect CellSize { x: 0.000001, y: 0.05, z: 9.95 }.size_of(cell) == [0.0, 0.1, 10.0]
}

test "a depth is never rounded up, and loses nothing if it's a whole number of tenths" {
  expect cube(0.25).depth_of(1) == 0.2
  expect cube(0.099999).depth_of(1) == 0.0
  expect cube(0.01).depth_of(15) == 0.1
  expect cube(0.7).depth_of(3) == 2.1
  expect cube(10).depth_of(0) == 0.0
}
