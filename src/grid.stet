// The shape of a slice. Its cells are numbered row by row, from 0.

pub const max_side = 4096

pub type Side = Int where 1 <= it <= max_side

pub data Grid { width: Side, height: Side }

pub fn Grid.cell_count(self) -> Size { @width * @height }
