// Follows connected regions of bone from one slice to the next.
//
// Only the latest slice is kept. Each of its bone cells has a label, which says what open piece it
// belongs to. All that's known of the earlier slices is in those pieces' measurements.
import graph { UnionFind }
import ./grid { Grid, are_neighbors }
import ./piece {
  Piece, is_made_of, joining_adds_a_part, made_of_itself, parts_of_a_part, total_volume,
}

// A position in a list of open pieces.
pub type Label = u32 where it < grid.max_side * grid.max_side

// `tops` has the z of the block's surface above each bone cell.
pub data Slice { z: u32, is_bone: [Bool], tops: [u32] }

pub type Regions {
  pub readonly grid: Grid,
  pub readonly labels: List<Label?>,
  // The pieces that reach the latest slice, in the order of their first cells there.
  pub readonly open: List<Piece> = [],
}
  claim @labels.size == @grid.cell_count()

// Some bone in the new slice lies right below a cell with this label.
pub spec fn is_continued(label: Int, above: [Label?], is_bone: [Bool]) -> Bool {
  any cell in 0..min(above.size, is_bone.size) {
    is_bone[cell] and above[cell] is some(found) and found == label
  }
}

// Some of the new slice's cells, and some of the open pieces above it.
pub spec data Selection { cells: Set<Int>, labels: Set<Int> }

// No bone that's selected touches any that isn't.
pub spec fn is_separate(
  selection: Selection,
  above: [Label?],
  is_bone: [Bool],
  width: grid.Side,
) -> Bool {
  above.size == is_bone.size and every cell in 0..is_bone.size {
    if is_bone[cell] {
      (every other in 0..cell {
        if is_bone[other] and are_neighbors(cell, other, width) {
          selection.cells.has(cell) == selection.cells.has(other)
        }
      })
        and if above[cell] is some(label) {
          selection.cells.has(cell) == selection.labels.has(Int(label))
        }
    }
  }
}

spec fn Selection.has_member(self, member: Int, cell_count: Int) -> Bool {
  if member < cell_count { @cells.has(member) } else { @labels.has(member - cell_count) }
}

// The measurements of one cell. Bone is never above the surface, so no default here is ever used.
pub spec fn Slice.measure(self, cell: Int, width: grid.Side) -> Piece {
  depth = @z - Int(@tops.get(cell) else 0)
  Piece.of_cell(u32.of(cell % width) else 0, u32.of(cell / width) else 0, @z, u32.of(depth) else 0)
}

// The `earlier` pieces that run on into a cell with this label.
pub spec fn pieces_above(
  label: Int,
  labels: [Label?],
  above: [Label?],
  earlier: [Piece],
) -> [Piece] {
  if earlier.is_empty() { return [] }
  last = earlier.size - 1
  before = pieces_above(label, labels, above, earlier[..last])
  if runs_into(last, label, above, labels) { before + [earlier[last]] } else { before }
}

pub spec fn runs_into(upper: Int, lower: Int, above: [Label?], labels: [Label?]) -> Bool {
  any cell in 0..min(above.size, labels.size) {
    above[cell] is some(top) and top == upper and labels[cell] is some(bottom) and bottom == lower
  }
}

// The measurements of each cell that has this label.
pub spec fn cells_with(label: Int, labels: [Label?], slice: Slice, width: grid.Side) -> [Piece] {
  if labels.is_empty() { return [] }
  last = labels.size - 1
  before = cells_with(label, labels[..last], slice, width)
  if labels[last] is some(found) and found == label {
    before + [slice.measure(last, width)]
  } else {
    before
  }
}

pub fn Regions.new(grid: Grid) -> Regions {
  Regions { grid, labels: List<Label?>.filled(grid.cell_count(), none) }
}

// Adds the next slice, and returns the pieces that it doesn't continue.
pub fn Regions.add_slice(edit self, slice: Slice) -> List<Piece> {
  require slice.is_bone.size == @grid.cell_count()

  // Each bone cell is added to one piece, and no piece is lost or counted twice.
  claim total_volume(@open) + total_volume(result)
    == total_volume(old @open) + slice.is_bone.count_of(true)

  // A piece is returned exactly when nothing continues it: never sooner, and never later.
  claim result
    == range_list(0, old @open.size)
      .filter(label => not is_continued(label, old @labels, slice.is_bone))
      .map(label => (old @open)[label])

  // The labels, which the next slice is judged by, are on just this slice's bone.
  claim @labels.size == slice.is_bone.size
  claim every cell, label in @labels { (label is not none) == slice.is_bone[cell] }

  // Bone cells are in one piece if they're neighbors, or lie below the same open piece.
  claim every a in 0..@labels.size {
    every b in 0..a {
      if slice.is_bone[a] and slice.is_bone[b] and are_neighbors(a, b, @grid.width) {
        @labels[a] == @labels[b]
      }
    }
  }

  claim every a in 0..@labels.size {
    every b in 0..a {
      if slice.is_bone[a]
          and slice.is_bone[b]
          and (old @labels)[a] is not none
          and (old @labels)[a] == (old @labels)[b] {
        @labels[a] == @labels[b]
      }
    }
  }

  // Nothing else is joined: no piece has cells on both sides of a gap.
  claim every selection: Selection {
    if is_separate(selection, old @labels, slice.is_bone, @grid.width) {
      every a in 0..@labels.size {
        every b in 0..a {
          if slice.is_bone[a] and @labels[a] == @labels[b] {
            selection.cells.has(a) == selection.cells.has(b)
          }
        }
      }
    }
  }

  // An open piece has just the measurements of its new cells and the pieces that they continue.
  claim every label, piece in @open {
    is_made_of(
      piece,
      cells_with(label, @labels, slice, @grid.width)
        + pieces_above(label, @labels, old @labels, old @open),
    )
  }

  var groups = group_touching(slice.is_bone, @grid.width, @labels)
  var next = label_cells(edit @labels, edit groups, slice, @grid.width)
  spec fresh = next
  ended = carry_over(@open, edit next, edit groups, @labels, proof_only(old @labels))
  prove every label, piece in next {
    is_made_of(
      piece,
      cells_with(label, @labels, slice, @grid.width)
        + pieces_above(label, @labels, old @labels, @open),
    )
  } by {
    parts_of_a_part(
      piece,
      fresh[label],
      cells_with(label, @labels, slice, @grid.width),
      pieces_above(label, @labels, old @labels, @open),
    )
  }

  @open = next
  ended
}

// Returns the pieces that are still open when there are no more slices.
pub fn Regions.finish(take self) -> List<Piece> { @open }

// Each group of more than one goes by a bone cell, which is its smallest member.
spec fn has_bone_firsts(groups: UnionFind, is_bone: [Bool]) -> Bool {
  every member: Int {
    first = groups.smallest_in_set(member)
    first == member
      or (0 <= first < min(member, is_bone.size)
        and is_bone[first]
        and groups.smallest_in_set(first) == first)
  }
}

spec fn stays_on_one_side(groups: UnionFind, selection: Selection, cell_count: Int) -> Bool {
  every member: Int {
    selection.has_member(member, cell_count)
      == selection.has_member(groups.smallest_in_set(member), cell_count)
  }
}

// Groups the new slice's bone cells, and the open pieces above them, by what touches what.
//
// The cells are numbered first, and the pieces after them. A group goes by its smallest number, so
// that's its first cell, unless it's just a piece with no bone below it.
fn group_touching(is_bone: [Bool], width: grid.Side, above: [Label?]) -> UnionFind {
  proved require above.size == is_bone.size
  claim every label in 0..1 << 48 {
    (result.smallest_in_set(is_bone.size + label) < is_bone.size)
      == is_continued(label, above, is_bone)
  }

  claim has_bone_firsts(result, is_bone)
  claim every a in 0..is_bone.size {
    every b in 0..a {
      if is_bone[a] and is_bone[b] and are_neighbors(a, b, width) {
        result.smallest_in_set(a) == result.smallest_in_set(b)
      }
    }
  }

  claim every cell in 0..is_bone.size {
    if is_bone[cell] and above[cell] is some(label) {
      result.smallest_in_set(cell) == result.smallest_in_set(is_bone.size + label)
    }
  }

  claim every selection: Selection {
    if is_separate(selection, above, is_bone, width) {
      stays_on_one_side(result, selection, is_bone.size)
    }
  }

  proof grid.earlier_neighbors(width)
  var groups = UnionFind.new()
  for cell in 0..is_bone.size {
    invariant every k: Int { groups.smallest_in_set(k) <= k }
    invariant every k: Int {
      groups.smallest_in_set(k) == k or groups.smallest_in_set(k) < is_bone.size
    }

    invariant every label in 0..1 << 48 {
      groups.smallest_in_set(is_bone.size + label) == is_bone.size + label
        or is_continued(label, above, is_bone)
    }

    invariant every done in 0..cell {
      if is_bone[done] and above[done] is some(label) {
        groups.smallest_in_set(done) == groups.smallest_in_set(is_bone.size + label)
      }
    }

    invariant has_bone_firsts(groups, is_bone)
    invariant every a in 0..cell {
      every b in 0..a {
        if is_bone[a] and is_bone[b] and are_neighbors(a, b, width) {
          groups.smallest_in_set(a) == groups.smallest_in_set(b)
        }
      }
    }

    invariant every selection: Selection {
      if is_separate(selection, above, is_bone, width) {
        stays_on_one_side(groups, selection, is_bone.size)
      }
    }

    if not is_bone[cell] { continue }
    if cell % width > 0 and is_bone[cell - 1] { _ = groups.union(cell, cell - 1) }
    if cell >= width and is_bone[cell - width] { _ = groups.union(cell, cell - width) }
    if above[cell] is some(label) { _ = groups.union(cell, is_bone.size + label) }
  }

  groups
}

// Makes a piece of each group's cells in the new slice, and labels those cells with it.
fn label_cells(
  edit labels: [Label?],
  edit groups: UnionFind,
  slice: Slice,
  width: grid.Side,
) -> List<Piece> {
  proved require labels.size == slice.is_bone.size
  proved require has_bone_firsts(groups, slice.is_bone)
  claim total_volume(result) == slice.is_bone.count_of(true)
  claim every k: Int { groups.smallest_in_set(k) == (old groups).smallest_in_set(k) }
  claim every cell, label in labels { (label is not none) == slice.is_bone[cell] }
  claim every a in 0..labels.size {
    every b in 0..labels.size {
      if slice.is_bone[a] and slice.is_bone[b] {
        (labels[a] == labels[b]) == (groups.smallest_in_set(a) == groups.smallest_in_set(b))
      }
    }
  }

  claim every label, piece in result { is_made_of(piece, cells_with(label, labels, slice, width)) }

  Slice { z, is_bone, tops } = slice
  var pieces = List<Piece>()
  for cell in 0..is_bone.size {
    invariant total_volume(pieces) == is_bone[..cell].count_of(true)
    invariant every k: Int { groups.smallest_in_set(k) == (old groups).smallest_in_set(k) }
    invariant every done in 0..cell {
      if labels[done] is some(label) { label < pieces.size }
    }

    invariant every a in 0..cell {
      every b in 0..cell {
        if is_bone[a] and is_bone[b] {
          (labels[a] == labels[b])
            == ((old groups).smallest_in_set(a) == (old groups).smallest_in_set(b))
        }
      }
    }

    invariant every label, piece in pieces {
      is_made_of(piece, cells_with(label, labels[..cell], slice, width))
    }

    invariant every label in pieces.size..1 << 48 {
      cells_with(label, labels[..cell], slice, width) == []
    }

    spec done = labels[..cell]
    if not is_bone[cell] {
      labels[cell] = none

      continue
    }

    part = Piece.of_cell(u32(cell % width), u32(cell / width), z, depth: z - tops[cell])
    first = groups.find(cell)
    if first == cell {
      labels[cell] = Label(pieces.size)
      proof made_of_itself(part)
      pieces.push(part)
    } else {
      label = labels[first] else panic("a group's first cell is bone")
      labels[cell] = label
      proof joining_adds_a_part(pieces[label], cells_with(label, done, slice, width), part)
      pieces[label] = pieces[label].joined(part)
    }

    prove labels[..cell + 1][..cell] == done
    prove every label: Int {
      cells_with(label, labels[..cell + 1], slice, width)
        == if labels[cell] is some(found) and found == label {
          cells_with(label, done, slice, width) + [part]
        } else {
          cells_with(label, done, slice, width)
        }
    }
  }

  pieces
}

// Joins each of the `earlier` pieces to the one that continues it, and returns those that are left.
fn carry_over(
  earlier: [Piece],
  edit next: [Piece],
  edit groups: UnionFind,
  labels: [Label?],
  above: ProofOnly<List<Label?>>,
) -> List<Piece> {
  proved require every upper in 0..earlier.size {
    first = groups.smallest_in_set(labels.size + upper)
    every lower in 0..next.size {
      runs_into(upper, lower, above, labels)
        == (0 <= first < labels.size and labels[first] is some(found) and found == lower)
    }
  }

  claim every label, piece in next {
    is_made_of(piece, [(old next)[label]] + pieces_above(label, labels, above, earlier))
  }

  claim total_volume(next) + total_volume(result) == total_volume(old next) + total_volume(earlier)
  claim result
    == range_list(0, earlier.size)
      .filter(label => (old groups).smallest_in_set(labels.size + label) >= labels.size)
      .map(label => earlier[label])

  var ended = List<Piece>()
  for at, piece in earlier {
    invariant total_volume(next) + total_volume(ended)
      == total_volume(old next) + total_volume(earlier[..at])
    invariant every k: Int { groups.smallest_in_set(k) == (old groups).smallest_in_set(k) }
    invariant ended
      == range_list(0, at)
        .filter(label => (old groups).smallest_in_set(labels.size + label) >= labels.size)
        .map(label => earlier[label])
    invariant every label, whole in next {
      is_made_of(whole, [(old next)[label]] + pieces_above(label, labels, above, earlier[..at]))
    }

    first = groups.find(labels.size + at)
    if first < labels.size {
      label = labels[first] else panic("a group's first cell is bone")
      lower = next[label]
      proof joining_adds_a_part(
        lower,
        [(old next)[label]] + pieces_above(label, labels, above, earlier[..at]),
        piece,
      )
      next[label] = lower.joined(piece)
    } else {
      ended.push(piece)
    }
  }

  ended
}
