// Turns measurements in cells into millimetres. Only replies are converted, so a scan never sees
// the size of its cells.
import ./piece { Extent, Piece }

pub const max_edge = 10

// An exact length.
pub type Length = Decimal(6)

pub type Edge = Length where 0 < it <= max_edge

pub data CellSize { x: Edge, y: Edge, z: Edge }

// A length as the preparator's tools show it.
pub type Reading = Decimal(1)

// The size of the piece's box along x, y and z.
pub fn CellSize.size_of(self, piece: Piece) -> [Reading; 3] {
  [span(piece.x, @x), span(piece.y, @y), span(piece.z, @z)]
}

fn span(extent: Extent, edge: Length) -> Reading {
  cells = Int(extent.high) - extent.low + 1
  Reading.from_decimal(edge * cells, :half_up) else panic("it has fewer places")
}

// How far down this many cells reach. It's rounded down, unlike a size, since bone or its margin
// begins right below them (rules 5 and 8 in NOTES.md).
pub fn CellSize.depth_of(self, cells: Size) -> Reading {
  Reading.from_decimal(@z * cells, :floor) else panic("it has fewer places")
}
