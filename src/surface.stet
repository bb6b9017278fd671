// Finds the block's top surface, which needn't be flat, as the slices arrive from the top down.
import ./grid { Grid }

// The surface of the slices so far.
pub type Surface {
  // How many cells of air are at the top of each column. Air further down is a cavity.
  pub readonly air_cells: List<u32>,
  pub readonly slice_count: u32 = 0,
}

pub fn Surface.new(grid: Grid) -> Surface {
  Surface { air_cells: List.filled(grid.cell_count(), u32(0)) }
}

// With no `max_air`, nothing is air.
pub fn Surface.add_slice(edit self, densities: [u16], max_air: u16?) {
  require densities.size == @air_cells.size
  claim @slice_count == old @slice_count + 1 and @air_cells.size == densities.size
  claim every column, count in old @air_cells {
    is_more_air = count == old @slice_count and max_air is some(air) and densities[column] <= air
    @air_cells[column] == if is_more_air { count + 1 } else { count }
  }

  z = @slice_count
  @slice_count += 1
  air = max_air else return
  for column in 0..@air_cells.size {
    if @air_cells[column] == z and densities[column] <= air { @air_cells[column] = z + 1 }
  }
}

// The z of the column's first cell that isn't air, or none if it's all air.
pub fn Surface.top(self, column: Size) -> u32? {
  count = @air_cells[column]
  if count < @slice_count { count } else { none }
}

// How far below the surface a cell is. It mustn't be air.
pub fn Surface.depth(self, column: Size, z: u32) -> u32 { z - @air_cells[column] }

// ## The terms of the claims

// With no `max_air`, nothing is air.
pub spec fn is_air(slices: [List<u16>], z: Int, column: Int, max_air: u16?) -> Bool {
  max_air is some(air)
    and slices.get(z) is some(densities)
    and densities.get(column) is some(density)
    and density <= air
}

// The z of the first cell in a column that isn't air, or the next slice's if there's none yet.
pub spec fn top_of(slices: [List<u16>], column: Int, max_air: u16?) -> Int {
  claim 0 <= result <= slices.size
  claim every z in 0..result { is_air(slices, z, column, max_air) }
  claim not is_air(slices, result, column, max_air)

  range_list(0, slices.size).find_where(z => not is_air(slices, z, column, max_air))
    else slices.size
}

pub spec fn Surface.is_right_for(self, slices: [List<u16>], max_air: u16?) -> Bool {
  @slice_count == slices.size
    and every column, count in @air_cells { count == top_of(slices, column, max_air) }
}

// A column's top only moves while it has had nothing but air.
pub proof fn one_more_slice(slices: [List<u16>], densities: [u16], column: Int, max_air: u16?) {
  spec top = top_of(slices, column, max_air)
  spec longer = slices + [densities]
  claim top_of(longer, column, max_air)
    == if top == slices.size and is_air(longer, top, column, max_air) { top + 1 } else { top }
}

test "the surface is the first cell of each column that isn't air" {
  var surface = Surface.new(Grid { width: 3, height: 1 })
  surface.add_slice([3, 2, 0], max_air: 2)
  surface.add_slice([0, 9, 0], max_air: 2)
  surface.add_slice([0, 0, 0], max_air: 2)
  expect surface.air_cells == [0, 1, 3]
  expect List.filled_by(3, column => surface.top(column)) == [0, 1, none]
}
