// Follows connected regions of bone from one slice to the next.
//
// Only the latest slice is kept. Each of its bone cells has a label, which says what open piece it
// belongs to. All that's known of the earlier slices is in those pieces' measurements.
part regions_spec, proofs/regions

import graph { UnionFind }
import tasks
import ./grid { Grid, are_neighbors }
import ./piece { Piece, is_made_of, total_volume }

// A position in a list of open pieces.
pub type Label = u32 where it < grid.max_side * grid.max_side

// `tops` has the z of the block's surface above each bone cell.
pub data Slice { z: u32, is_bone: [Bool], tops: [u32] }

pub type Regions {
  pub readonly grid: Grid,
  pub readonly labels: List<Label?>,
  // The pieces that reach the latest slice, in the order of their first cells there.
  pub readonly open: List<Piece> = [],
}
  claim @labels.size == @grid.cell_count()

// The task was canceled partway through a slice.
pub data Canceled {}

pub fn Regions.new(grid: Grid) -> Regions {
  Regions { grid, labels: List<Label?>.filled(grid.cell_count(), none) }
}

// Adds the next slice, and returns the pieces that it doesn't continue. A failure leaves the
// regions half changed, and of no more use.
pub fn Regions.add_slice(edit self, slice: Slice) -> List<Piece> fails Canceled {
  require slice.is_bone.size == @grid.cell_count()

  // Each bone cell is added to one piece, and no piece is lost or counted twice.
  claim if succeeds {
    total_volume(@open) + total_volume(result)
      == total_volume(old @open) + slice.is_bone.count_of(true)
  }

  // A piece is returned exactly when nothing continues it: never sooner, and never later.
  claim if succeeds {
    result == not_continued(old @open, old @labels, slice.is_bone)
  }

  // The open pieces are joined and measured rightly.
  claim if succeeds { @follows(old self, slice) }

  var groups = group_touching(slice.is_bone, @grid.width, @labels)
  var next = label_cells(edit @labels, edit groups, slice, @grid.width)
  spec fresh = next
  ended = carry_over(@open, edit next, edit groups, @labels, proof_only(old @labels))
  prove every label, whole in next {
    cells = cells_with(label, @labels, slice, @grid.width)
    is_made_of(whole, cells + pieces_above(label, @labels, old @labels, @open))
  } by {
    piece.parts_of_a_part(
      whole,
      fresh[label],
      cells_with(label, @labels, slice, @grid.width),
      pieces_above(label, @labels, old @labels, @open),
    )
  }

  @open = next
  ended
}

// Returns the pieces that are still open when there are no more slices.
pub fn Regions.finish(take self) -> List<Piece> { @open }

// Groups the new slice's bone cells, and the open pieces above them, by what touches what.
//
// The cells are numbered first, and the pieces after them. A group goes by its smallest number, so
// that's its first cell, unless it's just a piece with no bone below it.
fn group_touching(is_bone: [Bool], width: grid.Side, above: [Label?]) -> UnionFind {
  proved require above.size == is_bone.size
  claim if succeeds { groups_touching(result, is_bone.size, is_bone, width, above) }

  proof grid.earlier_neighbors(width)
  var groups = UnionFind.new()
  for cell in 0..is_bone.size {
    invariant groups_touching(groups, cell, is_bone, width, above)

    share_core(cell)
    if not is_bone[cell] { continue }
    if cell % width > 0 and is_bone[cell - 1] { _ = groups.union(cell, cell - 1) }
    if cell >= width and is_bone[cell - width] { _ = groups.union(cell, cell - width) }
    if above[cell] is some(label) { _ = groups.union(cell, is_bone.size + label) }
  }

  groups
}

// Makes a piece of each group's cells in the new slice, and labels those cells with it.
fn label_cells(
  edit labels: [Label?],
  edit groups: UnionFind,
  slice: Slice,
  width: grid.Side,
) -> List<Piece> {
  proved require labels.size == slice.is_bone.size
  proved require has_bone_firsts(groups, slice.is_bone)
  claim if succeeds { total_volume(result) == slice.is_bone.count_of(true) }
  claim if succeeds { same_groups(groups, old groups) }
  claim if succeeds { labels_groups(labels, groups, slice.is_bone) }
  claim if succeeds {
    every found in labels {
      if found is some(label) { label < result.size }
    }
  }

  claim if succeeds {
    every label, piece in result { is_made_of(piece, cells_with(label, labels, slice, width)) }
  }

  Slice { z, is_bone, tops } = slice
  var pieces = List<Piece>()
  for cell in 0..is_bone.size {
    invariant total_volume(pieces) == is_bone[..cell].count_of(true)
    invariant same_groups(groups, old groups)
    invariant labels_groups(labels[..cell], old groups, is_bone)
    invariant every done in 0..cell {
      if labels[done] is some(label) { label < pieces.size }
    }

    invariant every label, piece in pieces {
      is_made_of(piece, cells_with(label, labels[..cell], slice, width))
    }

    invariant every label in pieces.size..1 << 48 {
      cells_with(label, labels[..cell], slice, width) == []
    }

    share_core(cell)
    spec done = labels[..cell]
    if not is_bone[cell] {
      labels[cell] = none
      continue
    }

    part = Piece.of_cell(u32(cell % width), u32(cell / width), z, depth: z - tops[cell])
    first = groups.find(cell)
    if first == cell {
      labels[cell] = Label(pieces.size)
      proof piece.made_of_itself(part)
      pieces.push(part)
    } else {
      label = labels[first] else panic("a group's first cell is bone")
      labels[cell] = label
      proof piece.joining_adds_a_part(pieces[label], cells_with(label, done, slice, width), part)
      pieces[label] = pieces[label].joined(part)
    }

    prove labels[..cell + 1][..cell] == done
  }

  pieces
}

// Joins each of the `earlier` pieces to the one that continues it, and returns those that are left.
fn carry_over(
  earlier: [Piece],
  edit next: [Piece],
  edit groups: UnionFind,
  labels: [Label?],
  above: ProofOnly<List<Label?>>,
) -> List<Piece> {
  proved require every upper in 0..earlier.size {
    first = groups.smallest_in_set(labels.size + upper)
    every lower in 0..next.size {
      runs_into(upper, lower, above, labels)
        == (0 <= first < labels.size and is_label(labels[first], lower))
    }
  }

  claim if succeeds {
    every label, piece in next {
      is_made_of(piece, [(old next)[label]] + pieces_above(label, labels, above, earlier))
    }
  }

  claim if succeeds {
    total_volume(next) + total_volume(result) == total_volume(old next) + total_volume(earlier)
  }

  claim if succeeds {
    result
      == range_list(0, earlier.size)
        .filter(label => (old groups).smallest_in_set(labels.size + label) >= labels.size)
        .map(label => earlier[label])
  }

  var ended = List<Piece>()
  for at, upper in earlier {
    invariant total_volume(next) + total_volume(ended)
      == total_volume(old next) + total_volume(earlier[..at])
    invariant same_groups(groups, old groups)
    invariant ended
      == range_list(0, at)
        .filter(label => (old groups).smallest_in_set(labels.size + label) >= labels.size)
        .map(label => earlier[label])
    invariant every label, whole in next {
      is_made_of(whole, [(old next)[label]] + pieces_above(label, labels, above, earlier[..at]))
    }

    share_core(at)
    first = groups.find(labels.size + at)
    if first < labels.size {
      label = labels[first] else panic("a group's first cell is bone")
      lower = next[label]
      proof piece.joining_adds_a_part(
        lower,
        [(old next)[label]] + pieces_above(label, labels, above, earlier[..at]),
        upper,
      )
      next[label] = lower.joined(upper)
    } else {
      ended.push(upper)
    }
  }

  ended
}

// A large slice can take a second, so now and then the core's other connections get a turn, and
// a shutdown gets a chance to stop it.
pub fn share_core(step: Size) {
  if (step + 1) % 16_384 == 0 and not tasks.yield_now() { fail Canceled {} }
}
