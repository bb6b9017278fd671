// The terms of the claims about regions. In all of them, `above` is the last slice's labels, and
// `labels` is the new slice's.
part of regions

// These are the regions that `before` leaves open once `slice` is added.
pub spec fn Regions.follows(self, before: Regions, slice: Slice) -> Bool {
  // The labels, which the next slice is judged by, are on just this slice's bone.
  is_labeled = @labels.size == slice.is_bone.size and every cell, label in @labels {
    (label is not none) == slice.is_bone[cell]
      and (if label is some(number) { number < @open.size } else { true })
  }

  // What touches is joined, and no region reaches across a gap.
  is_joined = joins_what_touches(@labels, before.labels, @grid.width)
    and every selection: Selection {
      if selection.is_separate(before.labels, slice.is_bone, @grid.width) {
        selection.splits_no_region(@labels)
      }
    }

  // An open region has just the measurements of its new cells and the regions that they continue.
  is_measured = every label, region in @open {
    cells = cells_with(label, @labels, slice, @grid.width)
    is_made_of(region, cells + regions_above(label, @labels, before.labels, before.open))
  }

  @grid == before.grid and is_labeled and is_joined and is_measured
}

// ## When a region ends

// The `earlier` regions that have no bone right below any of their cells.
pub spec fn not_continued(earlier: [Region], above: [Label?], is_bone: [Bool]) -> [Region] {
  range_list(0, earlier.size)
    .filter(label => not is_continued(label, above, is_bone))
    .map(label => earlier[label])
}

pub spec fn is_continued(label: Int, above: [Label?], is_bone: [Bool]) -> Bool {
  any cell in 0..min(above.size, is_bone.size) { is_bone[cell] and is_label(above[cell], label) }
}

pub spec fn is_label(found: Label?, label: Int) -> Bool {
  found is some(number) and number == label
}

// ## What is joined

// Bone cells are in one region if they're neighbors, or lie below the same region.
pub spec fn joins_what_touches(labels: [Label?], above: [Label?], width: grid.Side) -> Bool {
  above.size == labels.size and every a in 0..labels.size {
    every b in 0..a {
      touch = are_neighbors(a, b, width) or (above[a] is not none and above[a] == above[b])
      if touch and labels[a] is not none and labels[b] is not none { labels[a] == labels[b] }
    }
  }
}

// Some of the new slice's cells, and some of the regions above it.
pub spec data Selection { cells: SpecSet<Int>, labels: SpecSet<Int> }

// No bone that's selected touches any that isn't.
pub spec fn Selection.is_separate(
  self,
  above: [Label?],
  is_bone: [Bool],
  width: grid.Side,
) -> Bool {
  above.size == is_bone.size and every cell in 0..is_bone.size {
    agrees_beside = every other in 0..cell {
      if is_bone[other] and are_neighbors(cell, other, width) {
        @cells.has(cell) == @cells.has(other)
      }
    }

    agrees_above = if above[cell] is some(label) {
      @cells.has(cell) == @labels.has(Int(label))
    } else {
      true
    }

    not is_bone[cell] or (agrees_beside and agrees_above)
  }
}

// No region has one cell that's selected and another that isn't.
pub spec fn Selection.splits_no_region(self, labels: [Label?]) -> Bool {
  every a in 0..labels.size {
    every b in 0..a {
      if labels[a] is not none and labels[a] == labels[b] { @cells.has(a) == @cells.has(b) }
    }
  }
}

// ## What a region is made of

// The measurements of each cell that has this label.
pub spec fn cells_with(
  label: Int,
  labels: [Label?],
  slice: Slice,
  width: grid.Side,
) -> [Measurements] {
  if labels.is_empty() { return [] }
  last = labels.size - 1
  before = cells_with(label, labels[..last], slice, width)
  if is_label(labels[last], label) { before + [slice.measure(last, width)] } else { before }
}

// A spec needs a value for every input. Where this one takes a default, the code panics.
pub spec fn Slice.measure(self, cell: Int, width: grid.Side) -> Measurements {
  depth = @z - Int(@surface.air_cells.get(cell) else 0)
  Measurements.of_cell(
    u32.of(cell % width) else 0,
    u32.of(cell / width) else 0,
    @z,
    u32.of(depth) else 0,
  )
}

// The `earlier` regions that run on into a cell with this label.
pub spec fn regions_above(
  label: Int,
  labels: [Label?],
  above: [Label?],
  earlier: [Region],
) -> [Region] {
  if earlier.is_empty() { return [] }
  last = earlier.size - 1
  before = regions_above(label, labels, above, earlier[..last])
  if runs_into(last, label, above, labels) { before + [earlier[last]] } else { before }
}

pub spec fn runs_into(upper: Int, lower: Int, above: [Label?], labels: [Label?]) -> Bool {
  any cell in 0..min(above.size, labels.size) {
    is_label(above[cell], upper) and is_label(labels[cell], lower)
  }
}
