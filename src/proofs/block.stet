// Why a division that's right for a block is still right after one more slice.
part of block

// One call of `Regions.add_slice`.
pub spec data Step { before: Regions, slice: Slice, after: Regions }

// ## How the regions are renumbered

// The labels of the regions that end.
spec fn Step.ending(self) -> [Int] {
  range_list(0, @before.open.size)
    .filter(label => not is_continued(label, @before.labels, @slice.is_bone))
}

// Where a region is in the next division. One that's continued goes to the region below it.
spec fn Step.moved(self, owner: Int, ended_count: Int) -> Int {
  opaque
  if owner < ended_count { return owner }
  upper = owner - ended_count
  if @ending().find(upper) is some(place) { return ended_count + place }
  lower = range_list(0, @after.open.size)
    .find_where(lower => runs_into(upper, lower, @before.labels, @after.labels))
  ended_count + @ending().size + (lower else 0)
}

pub spec fn Division.after(self, step: Step) -> Division {
  opaque
  ended = @ended + not_continued(step.before.open, step.before.labels, step.slice.is_bone)
  owners = @owners.map(owner => step.moved(owner, @ended.size))
    + step.after.labels.map(label => owner_of(label, ended.size))
  Division { owners, ended, open: step.after.open }
}

spec fn Step.is_valid(self) -> Bool { @after.follows(@before, @slice) }

proof fn ending_labels(step: Step) {
  spec ending = step.ending()
  claim every label in ending {
    0 <= label < step.before.open.size
      and not is_continued(label, step.before.labels, step.slice.is_bone)
  }

  claim every label in 0..step.before.open.size {
    ending.has(label) or is_continued(label, step.before.labels, step.slice.is_bone)
  }

  claim every a in 0..ending.size {
    every b in 0..a { ending[b] < ending[a] }
  }
}

// A region that's continued runs into just one.
proof fn runs_into_one(step: Step, upper: Int) {
  require step.is_valid()

  spec above = step.before.labels
  spec labels = step.after.labels
  claim is_continued(upper, above, step.slice.is_bone)
    == any lower in 0..step.after.open.size { runs_into(upper, lower, above, labels) }
  claim every a in 0..step.after.open.size {
    every b in 0..a {
      not (runs_into(upper, a, above, labels) and runs_into(upper, b, above, labels))
    }
  }

  prove every cell, label in labels {
    if is_label(above[cell], upper) and label is some(lower) {
      runs_into(upper, lower, above, labels)
    }
  }
}

// An open region either ends by itself, or goes to the one region that it runs into.
proof fn where_it_moves(step: Step, upper: Int, ended_count: Int) {
  require step.is_valid(), 0 <= upper < step.before.open.size

  spec place = step.moved(ended_count + upper, ended_count) - ended_count
  spec ending = step.ending()
  claim 0 <= place < ending.size + step.after.open.size
  claim every at in 0..ending.size { (place == at) == (ending[at] == upper) }
  claim every lower in 0..step.after.open.size {
    (place == ending.size + lower) == runs_into(upper, lower, step.before.labels, step.after.labels)
  }

  ending_labels(step)
  runs_into_one(step, upper)
}

// ## How a slice lies on the block

// Each of `fresh` touches just its neighbors, and the cell of the last slice that's above it.
spec fn lies_on(fresh: [Cell], cells: [Cell], width: grid.Side) -> Bool {
  every at, cell in fresh {
    (every other in 0..at {
      share_a_face(cell, fresh[other]) == are_neighbors(at, other, width)
    })
      and every other, earlier in cells {
        share_a_face(cell, earlier) == (other == cells.size - fresh.size + at)
      }
  }
}

proof fn cells_are_in_order(slices: [List<Density>], settings: Settings) {
  claim every cell in cells_of(slices, settings) { cell.z < slices.size }
}

proof fn next_slice_lies_on(slices: [List<Density>], densities: [Density], settings: Settings) {
  spec fresh = cells_of_last(slices + [densities], settings)
  spec cells = cells_of(slices, settings)
  claim lies_on(fresh, cells, settings.grid.width)

  if not slices.is_empty() { cells_are_in_order(slices[..slices.size - 1], settings) }
}

// ## One more slice

// What each lemma below starts from. `fresh` is the new slice's cells.
spec fn can_take(division: Division, cells: [Cell], step: Step, fresh: [Cell]) -> Bool {
  division.is_right_for(cells)
    and division.ends_with(step.before)
    and step.is_valid()
    and lies_on(fresh, cells, step.after.grid.width)
    and fresh.size == step.slice.is_bone.size
    and every at, cell in fresh { cell.is_bone == step.slice.is_bone[at] }
}

proof fn next_owners(division: Division, step: Step) {
  spec next = division.after(step)
  claim next.ended.size == division.ended.size + step.ending().size
  claim next.open == step.after.open
  claim next.owners.size == division.owners.size + step.after.labels.size
  claim every at, owner in division.owners {
    next.owners[at] == step.moved(owner, division.ended.size)
  }

  claim every at in division.owners.size..next.owners.size {
    next.owners[at] == owner_of(step.after.labels[at - division.owners.size], next.ended.size)
  }
}

proof fn still_owns_just_the_bone(division: Division, cells: [Cell], step: Step, fresh: [Cell]) {
  require can_take(division, cells, step, fresh)
  claim division.after(step).owns_just_the_bone(cells + fresh)

  next_owners(division, step)
  count = division.ended.size
  prove every owner in count..division.regions().size {
    0 <= step.moved(owner, count) < division.after(step).regions().size
  } by {
    where_it_moves(step, owner - count, count)
  }
}

proof fn still_joins_what_touches(division: Division, cells: [Cell], step: Step, fresh: [Cell]) {
  require can_take(division, cells, step, fresh)
  claim division.after(step).joins_what_touches(cells + fresh)

  next_owners(division, step)
  next = division.after(step)
  all = cells + fresh
  prove every a in 0..all.size {
    every b in 0..a {
      if touch(all[a], all[b]) { next.owners[a] == next.owners[b] }
    }
  } by {
    if b < cells.size <= a {
      prove b == a - fresh.size
      prove step.before.labels[a - cells.size] is not none
      if step.before.labels[a - cells.size] is some(upper) {
        where_it_moves(step, upper, division.ended.size)
      }
    }
  }
}

// ## No region reaches across a gap

// The same cut, as the step sees it: the new cells and the open regions that are on its side.
spec fn Cut.selection(self, division: Division, cell_count: Size) -> Selection {
  opaque

  claim every at in 0..cell_count { result.cells.has(at) == @side.has(division.owners.size + at) }
  claim every label in 0..cell_count {
    result.labels.has(label) == @has_region(division.ended.size + label, division.owners)
  }

  Selection {
    cells: SpecSet.of(range_list(0, cell_count)).filter(at => @side.has(division.owners.size + at)),
    labels: SpecSet.of(range_list(0, cell_count))
      .filter(label => @has_region(division.ended.size + label, division.owners)),
  }
}

spec fn Cut.has_region(self, owner: Int, owners: [Int]) -> Bool {
  any at in 0..owners.size { owners[at] == owner and @side.has(at) }
}

// An old cell is on the same side as any new one that its region runs into.
proof fn cut_passes_between_slices(
  cut: Cut,
  division: Division,
  cells: [Cell],
  step: Step,
  fresh: [Cell],
) {
  require can_take(division, cells, step, fresh), cut.misses_the_bone(cells + fresh)
  claim cut.splits_no_region(division.owners)
  claim every at in 0..fresh.size {
    every earlier, owner in division.owners {
      if fresh[at].is_bone and is_label(step.before.labels[at], owner - division.ended.size) {
        cut.side.has(earlier) == cut.side.has(cells.size + at)
      }
    }
  }
}

proof fn cut_splits_no_new_label(
  cut: Cut,
  division: Division,
  cells: [Cell],
  step: Step,
  fresh: [Cell],
) {
  require can_take(division, cells, step, fresh), cut.misses_the_bone(cells + fresh)
  claim every a in 0..fresh.size {
    every b in 0..fresh.size {
      if step.after.labels[a] is not none and step.after.labels[a] == step.after.labels[b] {
        cut.side.has(cells.size + a) == cut.side.has(cells.size + b)
      }
    }
  }

  cut_passes_between_slices(cut, division, cells, step, fresh)
  selection = cut.selection(division, grid.max_side * grid.max_side)
  prove every a in 0..fresh.size {
    every b in 0..a {
      if touch(fresh[a], fresh[b]) { selection.cells.has(a) == selection.cells.has(b) }
    }
  }

  prove selection.is_separate(step.before.labels, step.slice.is_bone, step.after.grid.width)
  prove selection.splits_no_region(step.after.labels)
}

// Two cells that the next division puts in one region are on the same side.
proof fn cut_splits_no_pair(
  cut: Cut,
  division: Division,
  cells: [Cell],
  step: Step,
  fresh: [Cell],
  a: Int,
  b: Int,
) {
  require can_take(division, cells, step, fresh), cut.misses_the_bone(cells + fresh)

  spec owners = division.after(step).owners

  require 0 <= b < a < owners.size, owners[a] == owners[b], owners[a] != no_region

  claim cut.side.has(a) == cut.side.has(b)

  next_owners(division, step)
  cut_passes_between_slices(cut, division, cells, step, fresh)
  cut_splits_no_new_label(cut, division, cells, step, fresh)
  count = division.ended.size
  prove division.owns_just_the_bone(cells)
  prove every owner in no_region..count { step.moved(owner, count) == owner }
  if a < cells.size and division.owners[a] >= count {
    where_it_moves(step, division.owners[a] - count, count)
  }

  if b < cells.size and division.owners[b] >= count {
    where_it_moves(step, division.owners[b] - count, count)
  }
}

proof fn still_spans_no_gap(division: Division, cells: [Cell], step: Step, fresh: [Cell]) {
  require can_take(division, cells, step, fresh)
  claim division.after(step).spans_no_gap(cells + fresh)

  owners = division.after(step).owners
  prove every cut: Cut {
    if cut.misses_the_bone(cells + fresh) { cut.splits_no_region(owners) }
  } by {
    prove every a in 0..owners.size {
      every b in 0..a {
        if owners[a] == owners[b] and owners[a] != no_region { cut.side.has(a) == cut.side.has(b) }
      }
    } by {
      cut_splits_no_pair(cut, division, cells, step, fresh, a, b)
    }
  }
}

// ## Each region is made of its cells

// Where each of a division's regions moves.
spec fn Step.moves(self, division: Division) -> [Int] {
  opaque

  claim result.size == division.regions().size
  claim every owner, place in result { place == @moved(owner, division.ended.size) }

  range_list(0, division.regions().size).map(owner => @moved(owner, division.ended.size))
}

proof fn only_part(owner: Int, owners: [Int], parts: [Measurements], only: Int) {
  require parts.size <= owners.size,
    every at in 0..parts.size { (owners[at] == owner) == (at == only) }
  claim parts_of(owner, owners, parts) == if 0 <= only < parts.size { [parts[only]] } else { [] }
}

proof fn parts_above(
  lower: Int,
  owner: Int,
  moves: [Int],
  ended: [Region],
  open: [Region],
  step: Step,
) {
  require ended.size + open.size <= moves.size, every at in 0..ended.size { moves[at] != owner }
  require every upper in 0..open.size {
    (moves[ended.size + upper] == owner)
      == runs_into(upper, lower, step.before.labels, step.after.labels)
  }

  decreases open.size
  claim parts_of(owner, moves, ended + open)
    == regions.regions_above(lower, step.after.labels, step.before.labels, open)

  if open.is_empty() {
    only_part(owner, moves, ended, -1)
  } else {
    parts_above(lower, owner, moves, ended, open[..open.size - 1], step)
  }
}

// The new cells that belong to a region of the next division.
spec fn Step.cells_in(self, owner: Int, ended_count: Int) -> [Measurements] {
  regions.cells_with(owner - ended_count, @after.labels, @slice, @after.grid.width)
}

proof fn no_cells_with(label: Int, labels: [Label?], slice: Slice, width: grid.Side) {
  require label < 0
  claim regions.cells_with(label, labels, slice, width) == []
}

// Each region of the next division is made of its new cells, and the regions that move to it.
proof fn made_of_what_moves(division: Division, step: Step, owner: Int) {
  spec next = division.after(step)

  require step.is_valid(), division.open == step.before.open, 0 <= owner < next.regions().size

  claim is_made_of(
    next.regions()[owner],
    step.cells_in(owner, next.ended.size)
      + parts_of(owner, step.moves(division), division.regions()),
  )

  next_owners(division, step)
  count = division.ended.size
  moves = step.moves(division)
  if owner < next.ended.size {
    ending_labels(step)
    source = if owner < count { owner } else { count + step.ending()[owner - count] }

    // A region that has ended is just the one region that moved to its place.
    prove next.regions()[owner] == division.regions()[source]
    only_part(owner, moves, division.regions(), source)
    no_cells_with(owner - next.ended.size, step.after.labels, step.slice, step.after.grid.width)
    measurements.made_of_itself(next.regions()[owner])
  } else {
    lower = owner - next.ended.size
    prove every upper in 0..division.open.size {
      (moves[count + upper] == owner)
        == runs_into(upper, lower, step.before.labels, step.after.labels)
    } by {
      where_it_moves(step, upper, count)
    }

    parts_above(lower, owner, moves, division.ended, division.open, step)
  }
}

proof fn parts_after_moving(
  owner: Int,
  moves: [Int],
  owners: [Int],
  next_owners: [Int],
  parts: [Measurements],
) {
  require owner >= 0, parts.size <= owners.size, parts.size <= next_owners.size
  require every at in 0..parts.size { next_owners[at] == (moves.get(owners[at]) else no_region) }
  claim parts_of(owner, next_owners, parts)
    == measurements.parts_within(owner, moves, owners, parts)
}

proof fn parts_in_the_slice(
  owner: Int,
  label: Int,
  owners: [Int],
  earlier: [Measurements],
  fresh: [Measurements],
  labels: [Label?],
  step: Step,
) {
  require labels.size == fresh.size, earlier.size + fresh.size <= owners.size
  require every at, part in fresh {
    (owners[earlier.size + at] == owner) == is_label(labels[at], label)
      and part == step.slice.measure(at, step.after.grid.width)
  }

  decreases fresh.size
  claim parts_of(owner, owners, earlier + fresh)
    == parts_of(owner, owners, earlier)
      + regions.cells_with(label, labels, step.slice, step.after.grid.width)

  if not fresh.is_empty() {
    last = fresh.size - 1
    parts_in_the_slice(owner, label, owners, earlier, fresh[..last], labels[..last], step)
  }
}

proof fn still_measures_a_region(
  division: Division,
  cells: [Cell],
  step: Step,
  fresh: [Cell],
  owner: Int,
) {
  spec next = division.after(step)

  require can_take(division, cells, step, fresh), 0 <= owner < next.regions().size
  require every at, cell in fresh {
    cell.measure() == step.slice.measure(at, step.after.grid.width)
  }

  claim is_made_of(next.regions()[owner], parts_of(owner, next.owners, measures(cells + fresh)))

  next_owners(division, step)
  whole = next.regions()[owner]
  moves = step.moves(division)
  added = step.cells_in(owner, next.ended.size)
  earlier = measures(cells)
  prove division.owns_just_the_bone(cells) and division.measures_its_cells(cells)
  made_of_what_moves(division, step, owner)
  measurements.parts_of_groups(
    whole,
    owner,
    added,
    moves,
    division.regions(),
    division.owners,
    earlier,
  )
  parts_after_moving(owner, moves, division.owners, next.owners, earlier)
  kept = parts_of(owner, next.owners, earlier)
  measurements.order_is_ignored(whole, added + kept, kept + added)
  prove measures(cells + fresh) == earlier + measures(fresh)
  parts_in_the_slice(
    owner,
    owner - next.ended.size,
    next.owners,
    earlier,
    measures(fresh),
    step.after.labels,
    step,
  )
}

// ## All of those together

pub proof fn adding_a_slice(
  division: Division,
  slices: [List<Density>],
  densities: [Density],
  settings: Settings,
  step: Step,
) {
  require division.is_right_for(cells_of(slices, settings)), division.ends_with(step.before)
  require step.after.follows(step.before, step.slice), step.after.grid == settings.grid
  require step.slice.z == slices.size, step.slice.surface.air_cells.size == densities.size
  require step.slice.surface.is_right_for(slices + [densities], settings.max_air)
  require step.slice.is_bone == bone_in(densities, settings)

  spec next = division.after(step)
  claim next.is_right_for(cells_of(slices + [densities], settings))
  claim next.ends_with(step.after)
  claim next.ended
    == division.ended + not_continued(step.before.open, step.before.labels, step.slice.is_bone)

  cells = cells_of(slices, settings)
  fresh = cells_of_last(slices + [densities], settings)

  // The block grows by just the new slice's cells.
  prove cells_of(slices + [densities], settings) == cells + fresh
  next_slice_lies_on(slices, densities, settings)
  still_owns_just_the_bone(division, cells, step, fresh)
  still_joins_what_touches(division, cells, step, fresh)
  still_spans_no_gap(division, cells, step, fresh)

  prove every owner, region in next.regions() {
    is_made_of(region, parts_of(owner, next.owners, measures(cells + fresh)))
  } by {
    still_measures_a_region(division, cells, step, fresh, owner)
  }
}

// ## Counting and timing

pub proof fn bone_in_one_more_slice(
  slices: [List<Density>],
  densities: [Density],
  settings: Settings,
) {
  require densities.size == settings.grid.cell_count()
  claim cells_of(slices + [densities], settings).count(cell => cell.is_bone)
    == cells_of(slices, settings).count(cell => cell.is_bone)
      + densities.count(density => is_bone(density, settings))

  fresh = cells_of_last(slices + [densities], settings)
  prove cells_of(slices + [densities], settings) == cells_of(slices, settings) + fresh
}

proof fn new_cells_are_level(label: Int, labels: [Label?], slice: Slice, width: grid.Side) {
  spec cells = regions.cells_with(label, labels, slice, width)
  claim every cell in cells { cell.z.high == slice.z }
  claim if cells.is_empty() {
    every found in labels { not is_label(found, label) }
  }
}

proof fn regions_above_run_in(label: Int, labels: [Label?], above: [Label?], earlier: [Region]) {
  spec continued = regions.regions_above(label, labels, above, earlier)
  claim every region in continued { earlier.has(region) }
  claim continued.is_empty() or any found in labels { is_label(found, label) }
}

pub proof fn open_regions_reach_the_slice(step: Step) {
  require step.after.follows(step.before, step.slice)
  require every region in step.before.open { region.z.high <= step.slice.z }
  claim every region in step.after.open { region.z.high == step.slice.z }

  prove every label, region in step.after.open { region.z.high == step.slice.z } by {
    new_cells_are_level(label, step.after.labels, step.slice, step.after.grid.width)
    regions_above_run_in(label, step.after.labels, step.before.labels, step.before.open)
    measurements.reaches_as_far_as_its_parts(
      region,
      regions.cells_with(label, step.after.labels, step.slice, step.after.grid.width),
      regions.regions_above(label, step.after.labels, step.before.labels, step.before.open),
      step.slice.z,
    )
  }
}

// ## Depth

proof fn bone_is_below_the_surface(slices: [List<Density>], settings: Settings) {
  spec width = settings.grid.width
  claim every cell in cells_of(slices, settings) {
    0 <= cell.x < width and 0 <= cell.y < settings.grid.height and 0 <= cell.z < slices.size
  }

  claim every cell in cells_of(slices, settings) {
    if cell.is_bone {
      0 <= cell.depth <= cell.z
        and not surface.is_air(
          slices,
          cell.z - cell.depth,
          cell.y * width + cell.x,
          settings.max_air,
        )
    }
  }

  if slices.is_empty() { return }
  z = slices.size - 1
  bone_is_below_the_surface(slices[..z], settings)
}
