// A slow, plain model for the tests. It holds the whole block at once and flood-fills it, and it
// uses none of the server's code.

pub data Cell { x: Int, y: Int, z: Int }

// Returns the cells of each region. The regions come in the order that they end, and those
// that end together are in the order of their first cells in their last slice.
pub fn regions_of(bone: [Cell]) -> List<List<Cell>> {
  var unvisited = Set.of(bone), regions = List<List<Cell>>()
  for start in bone.sorted_by(cell => (-cell.z, cell.y, cell.x)) {
    if not unvisited.has(start) { continue }
    unvisited.swap_remove(start)
    var found: List<Cell> = [start], at = 0
    while at < found.size {
      Cell { x, y, z } = copy found[at]
      for (dx, dy, dz) in [(1, 0, 0), (-1, 0, 0), (0, 1, 0), (0, -1, 0), (0, 0, 1), (0, 0, -1)] {
        neighbor = Cell { x: x + dx, y: y + dy, z: z + dz }
        if unvisited.has(neighbor) {
          unvisited.swap_remove(neighbor)
          found.push(neighbor)
        }
      }

      at += 1
    }

    regions.push(found)
  }

  regions.sorted_by(cells => last_slice(cells))
}

pub fn last_slice(cells: [Cell]) -> Int { highest(cells.map(cell => cell.z)) }

pub fn lowest(numbers: [Int]) -> Int { numbers.min() else panic("a region has a cell") }

pub fn highest(numbers: [Int]) -> Int { numbers.max() else panic("a region has a cell") }
