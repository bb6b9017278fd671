// Finds the block's top surface, which needn't be flat, as the slices arrive from the top down.

// With no `max_air`, nothing is air.
pub spec fn is_air(slices: [List<u16>], z: Int, cell: Int, max_air: u16?) -> Bool {
  max_air is some(air)
    and slices.get(z) is some(densities)
    and densities.get(cell) is some(density)
    and density <= air
}

// The z of the first cell in a column that isn't air, or the next slice's if there's none yet.
pub spec fn top_of(slices: [List<u16>], cell: Int, max_air: u16?) -> Int {
  claim 0 <= result <= slices.size
  claim every z in 0..result { is_air(slices, z, cell, max_air) }
  claim not is_air(slices, result, cell, max_air)

  range_list(0, slices.size).find_where(z => not is_air(slices, z, cell, max_air)) else slices.size
}

pub spec fn is_surface(tops: [u32], slices: [List<u16>], max_air: u16?) -> Bool {
  every cell, top in tops { top == top_of(slices, cell, max_air) }
}

// A column's top only moves while it has had nothing but air.
pub proof fn one_more_slice(slices: [List<u16>], densities: [u16], cell: Int, max_air: u16?) {
  spec top = top_of(slices, cell, max_air)
  spec longer = slices + [densities]
  claim top_of(longer, cell, max_air)
    == if top == slices.size and is_air(longer, top, cell, max_air) { top + 1 } else { top }
}

// `tops` has the number of air cells at the top of each column, which is the z of its surface once
// that has been reached. Air further down is a cavity, and doesn't move the surface.
pub fn lower_through_air(edit tops: [u32], densities: [u16], max_air: u16, z: u32) {
  require densities.size == tops.size
  claim every cell, top in old tops {
    tops[cell] == if top == z and densities[cell] <= max_air { top + 1 } else { top }
  }

  for cell in 0..tops.size {
    if tops[cell] == z and densities[cell] <= max_air { tops[cell] = z + 1 }
  }
}

test "the surface is the first cell of each column that isn't air" {
  var tops: List<u32> = [0, 0, 0]
  lower_through_air(edit tops, [3, 2, 0], 2, 0)
  lower_through_air(edit tops, [0, 9, 0], 2, 1)
  lower_through_air(edit tops, [0, 0, 0], 2, 2)
  expect tops == [0, 1, 3]
}
