// Slices for the tests of modules that are only told which cells are bone.
import random
import ./flood_fill { Cell }
import ./grid { Grid }

// About `percent` of their cells are bone.
pub fn random_slices(
  edit rng: random.Rng,
  grid: Grid,
  count: Size,
  percent: Int,
) -> List<List<Bool>> {
  List.filled_by(count, _ => List.filled_by(grid.cell_count(), _ => rng.below(100) < percent))
}

// Their bone, as a flood fill takes it.
pub fn bone_cells(grid: Grid, slices: [List<Bool>]) -> List<Cell> {
  var bone = List<Cell>()
  for z, is_bone in slices {
    for y in 0..grid.height {
      for x in 0..grid.width {
        if is_bone[y * grid.width + x] { bone.push(Cell { x, y, z }) }
      }
    }
  }

  bone
}
