// Follows connected regions of bone from one slice to the next.
//
// Only the latest slice is kept. Each of its bone cells has a label, which says what open region it
// belongs to. All that's known of the earlier slices is in those regions' measurements.
part regions_spec, proofs/regions

import graph { UnionFind }
import ./grid { Grid, are_neighbors }
import ./measurements { Measurements, is_made_of, total_volume }
import ./surface { Surface }
import ./turns { Canceled, share_core_now_and_then }

// A region is bone cells that are connected, as far as the slices so far show. It's open while it
// reaches the latest slice, and ends at the first slice that doesn't continue it.
pub type Region = Measurements

// A position in a list of open regions.
pub type Label = u32 where it < grid.max_side * grid.max_side

// `surface` is what its cells' depths are measured from.
pub data Slice { z: u32, is_bone: [Bool], surface: read Surface }

pub type Regions {
  pub readonly grid: Grid,
  pub readonly labels: List<Label?>,
  // The regions that reach the latest slice, in the order of their first cells there.
  pub readonly open: List<Region> = [],
}
  claim @labels.size == @grid.cell_count()

pub fn Regions.new(grid: Grid) -> Regions {
  Regions { grid, labels: List<Label?>.filled(grid.cell_count(), none) }
}

// Adds the next slice, and returns the regions that it doesn't continue. A failure leaves the
// regions half changed, and of no more use.
//
// It has the server's hottest loops, which take fewer instructions when it's inline.
pub inline fn Regions.add_slice(edit self, slice: Slice) -> List<Region> fails Canceled {
  require slice.is_bone.size == @grid.cell_count()

  // Each bone cell is added to one region, and no region is lost or counted twice.
  claim if succeeds {
    total_volume(@open) + total_volume(result)
      == total_volume(old @open) + slice.is_bone.count_of(true)
  }

  // A region is returned exactly when nothing continues it: never sooner, and never later.
  claim if succeeds {
    result == not_continued(old @open, old @labels, slice.is_bone)
  }

  // The open regions are joined and measured rightly.
  claim if succeeds { @follows(old self, slice) }

  var groups = group_touching(slice.is_bone, @grid.width, @labels)
  var next = label_cells(edit @labels, edit groups, slice, @grid.width)
  spec fresh = next
  ended = carry_over(@open, edit next, edit groups, @labels, proof_only(old @labels))
  prove every label, whole in next {
    cells = cells_with(label, @labels, slice, @grid.width)
    is_made_of(whole, cells + regions_above(label, @labels, old @labels, @open))
  } by {
    measurements.parts_of_a_part(
      whole,
      fresh[label],
      cells_with(label, @labels, slice, @grid.width),
      regions_above(label, @labels, old @labels, @open),
    )
  }

  @open = next
  ended
}

// Returns the regions that are still open when there are no more slices.
pub fn Regions.finish(take self) -> List<Region> { @open }

// Groups the new slice's bone cells, and the open regions above them, by what touches what.
//
// The cells are numbered first, and the regions after them. A group goes by its smallest number, so
// that's its first cell, unless it's just a region with no bone below it.
fn group_touching(is_bone: [Bool], width: grid.Side, above: [Label?]) -> UnionFind {
  proved require above.size == is_bone.size
  claim if succeeds { groups_touching(result, is_bone.size, is_bone, width, above) }

  proof grid.earlier_neighbors(width)
  var groups = UnionFind.new()
  for cell in 0..is_bone.size {
    invariant groups_touching(groups, cell, is_bone, width, above)

    share_core_now_and_then(cell)
    if not is_bone[cell] { continue }
    if cell % width > 0 and is_bone[cell - 1] { _ = groups.union(cell, cell - 1) }
    if cell >= width and is_bone[cell - width] { _ = groups.union(cell, cell - width) }
    if above[cell] is some(label) { _ = groups.union(cell, is_bone.size + label) }
  }

  groups
}

// Labels the new slice's cells by their group, and returns the measurements of each label's cells.
fn label_cells(
  edit labels: [Label?],
  edit groups: UnionFind,
  slice: Slice,
  width: grid.Side,
) -> List<Measurements> {
  proved require labels.size == slice.is_bone.size
  proved require has_bone_firsts(groups, slice.is_bone)
  claim if succeeds { total_volume(result) == slice.is_bone.count_of(true) }
  claim if succeeds { same_groups(groups, old groups) }
  claim if succeeds { labels_groups(labels, groups, slice.is_bone) }
  claim if succeeds {
    every found in labels {
      if found is some(label) { label < result.size }
    }
  }

  claim if succeeds {
    every label, whole in result { is_made_of(whole, cells_with(label, labels, slice, width)) }
  }

  Slice { z, is_bone, .. } = slice
  var measured = List<Measurements>()
  for cell in 0..is_bone.size {
    invariant total_volume(measured) == is_bone[..cell].count_of(true)
    invariant same_groups(groups, old groups)
    invariant labels_groups(labels[..cell], old groups, is_bone)
    invariant every done in 0..cell {
      if labels[done] is some(label) { label < measured.size }
    }

    invariant every label, whole in measured {
      is_made_of(whole, cells_with(label, labels[..cell], slice, width))
    }

    invariant every label in measured.size..1 << 48 {
      cells_with(label, labels[..cell], slice, width) == []
    }

    share_core_now_and_then(cell)
    spec done = labels[..cell]
    if not is_bone[cell] {
      labels[cell] = none
      continue
    }

    depth = slice.surface.depth(cell, z)
    part = Measurements.of_cell(u32(cell % width), u32(cell / width), z, depth)
    first = groups.find(cell)
    if first == cell {
      labels[cell] = Label(measured.size)
      proof measurements.made_of_itself(part)
      measured.push(part)
    } else {
      label = labels[first] else panic("a group's first cell is bone")
      labels[cell] = label
      proof measurements.joining_adds_a_part(
        measured[label],
        cells_with(label, done, slice, width),
        part,
      )
      measured[label] = measured[label].joined(part)
    }

    prove labels[..cell + 1][..cell] == done
  }

  measured
}

// Joins each of the `earlier` regions to the one that continues it, and returns those that end.
fn carry_over(
  earlier: [Region],
  edit next: [Region],
  edit groups: UnionFind,
  labels: [Label?],
  above: ProofOnly<List<Label?>>,
) -> List<Region> {
  proved require every upper in 0..earlier.size {
    first = groups.smallest_in_set(labels.size + upper)
    every lower in 0..next.size {
      runs_into(upper, lower, above, labels)
        == (0 <= first < labels.size and is_label(labels[first], lower))
    }
  }

  claim if succeeds {
    every label, region in next {
      is_made_of(region, [(old next)[label]] + regions_above(label, labels, above, earlier))
    }
  }

  claim if succeeds {
    total_volume(next) + total_volume(result) == total_volume(old next) + total_volume(earlier)
  }

  claim if succeeds {
    result
      == range_list(0, earlier.size)
        .filter(label => (old groups).smallest_in_set(labels.size + label) >= labels.size)
        .map(label => earlier[label])
  }

  var ended = List<Region>()
  for at, upper in earlier {
    invariant total_volume(next) + total_volume(ended)
      == total_volume(old next) + total_volume(earlier[..at])
    invariant same_groups(groups, old groups)
    invariant ended
      == range_list(0, at)
        .filter(label => (old groups).smallest_in_set(labels.size + label) >= labels.size)
        .map(label => earlier[label])
    invariant every label, whole in next {
      is_made_of(whole, [(old next)[label]] + regions_above(label, labels, above, earlier[..at]))
    }

    share_core_now_and_then(at)
    first = groups.find(labels.size + at)
    if first < labels.size {
      label = labels[first] else panic("a group's first cell is bone")
      lower = next[label]
      proof measurements.joining_adds_a_part(
        lower,
        [(old next)[label]] + regions_above(label, labels, above, earlier[..at]),
        upper,
      )
      next[label] = lower.joined(upper)
    } else {
      ended.push(upper)
    }
  }

  ended
}
