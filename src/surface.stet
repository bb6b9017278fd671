// Finds the block's top surface, which needn't be flat, as the slices arrive from the top down.

// `tops` has the number of air cells at the top of each column, which is the z of its surface once
// that has been reached. Air further down is a cavity, and doesn't move the surface.
pub fn lower_through_air(edit tops: [u32], densities: [u16], max_air: u16, z: u32) {
  require densities.size == tops.size

  for cell in 0..tops.size {
    if tops[cell] == z and densities[cell] <= max_air { tops[cell] = z + 1 }
  }
}

test "the surface is the first cell of each column that isn't air" {
  var tops: List<u32> = [0, 0, 0]
  lower_through_air(edit tops, [3, 2, 0], 2, 0)
  lower_through_air(edit tops, [0, 9, 0], 2, 1)
  lower_through_air(edit tops, [0, 0, 0], 2, 2)
  expect tops == [0, 1, 3]
}
