// The shape of a slice. Its cells are numbered row by row, from 0.

pub const max_side = 4096

pub type Side = Int where 1 <= it <= max_side

pub data Grid { width: Side, height: Side }

pub fn Grid.cell_count(self) -> Size { @width * @height }

// Two cells of a slice share a side.
pub spec fn are_neighbors(a: Int, b: Int, width: Side) -> Bool {
  opaque
  (a % width - b % width).abs() + (a / width - b / width).abs() == 1
}

// A cell's only neighbors that come before it are the last one in its row and in its column.
pub proof fn earlier_neighbors(width: Side) {
  claim every a in 0..1 << 48 {
    every b in 0..a {
      are_neighbors(a, b, width) == ((b == a - 1 and a % width > 0) or b == a - width)
    }
  }
}
