// Turns measurements in cells into millimetres. Only replies are converted, so a scan never sees
// the size of its cells.
import ./measurements { Extent }
import ./scan { Piece }

pub const max_edge = 10

// An exact length.
pub type Length = Decimal(6)

pub type Edge = Length where 0 < it <= max_edge

pub data CellSize { x: Edge, y: Edge, z: Edge }

// A length as the preparator's tools show it.
pub type Reading = Decimal(1)

spec fn millionths(reading: Reading) -> Int { reading.units * 100_000 }

// It's the nearest tenth to the length of those cells, or the higher of two that are as near. No
// piece has a box that runs backward, so this says nothing about one.
spec fn is_span(reading: Reading, extent: Extent, edge: Length) -> Bool {
  exact = (Int(extent.high) + 1 - extent.low) * edge.units
  extent.low > extent.high or -50_000 < millionths(reading) - exact <= 50_000
}

// The size of the piece's box along x, y and z.
pub fn CellSize.size_of(self, piece: Piece) -> [Reading; 3] {
  claim is_span(result[0], piece.x, @x)
  claim is_span(result[1], piece.y, @y)
  claim is_span(result[2], piece.z, @z)

  [span(piece.x, @x), span(piece.y, @y), span(piece.z, @z)]
}

fn span(extent: Extent, edge: Length) -> Reading {
  cells = Int(extent.high) - extent.low + 1
  Reading.from_decimal(edge * cells, :half_up) else panic("it has fewer places")
}

// How far down this many cells reach. It's rounded down, unlike a size, since bone or its margin
// begins right below them (rules 5 and 8 in NOTES.md).
pub fn CellSize.depth_of(self, cells: Size) -> Reading {
  // It's the most tenths that fit in those cells.
  claim millionths(result) <= cells * @z.units < millionths(result) + 100_000

  // A tool that goes that deep doesn't so much as enter a cell below them.
  claim every below: Int {
    if below >= cells { millionths(result) <= below * @z.units }
  }

  Reading.from_decimal(@z * cells, :floor) else panic("it has fewer places")
}
