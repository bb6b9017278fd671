// What the three steps of `Regions.add_slice` know of its groups.
part of regions

// The groups are right for the cells before `done`: they join what touches, and nothing else.
spec fn groups_touching(
  groups: UnionFind,
  done: Int,
  is_bone: [Bool],
  width: grid.Side,
  above: [Label?],
) -> Bool {
  0 <= done <= is_bone.size == above.size
    and has_bone_firsts(groups, is_bone)
    and joins_neighbors(groups, done, is_bone, width)
    and joins_regions_above(groups, done, is_bone, above)
    and leaves_ended_regions_alone(groups, is_bone, above)
    and every selection: Selection {
      if selection.is_separate(above, is_bone, width) {
        selection.splits_no_group(groups, is_bone.size)
      }
    }
}

// Each group of more than one goes by a bone cell, which is its smallest member.
spec fn has_bone_firsts(groups: UnionFind, is_bone: [Bool]) -> Bool {
  every member: Int {
    first = groups.smallest_in_set(member)
    first == member
      or (0 <= first < min(member, is_bone.size)
        and is_bone[first]
        and groups.smallest_in_set(first) == first)
  }
}

spec fn joins_neighbors(groups: UnionFind, done: Int, is_bone: [Bool], width: grid.Side) -> Bool {
  done <= is_bone.size and every a in 0..done {
    every b in 0..a {
      if is_bone[a] and is_bone[b] and are_neighbors(a, b, width) { are_grouped(groups, a, b) }
    }
  }
}

spec fn joins_regions_above(
  groups: UnionFind,
  done: Int,
  is_bone: [Bool],
  above: [Label?],
) -> Bool {
  done <= is_bone.size == above.size and every cell in 0..done {
    if is_bone[cell] and above[cell] is some(label) {
      are_grouped(groups, cell, is_bone.size + label)
    }
  }
}

spec fn leaves_ended_regions_alone(groups: UnionFind, is_bone: [Bool], above: [Label?]) -> Bool {
  every label in 0..1 << 48 {
    groups.smallest_in_set(is_bone.size + label) == is_bone.size + label
      or is_continued(label, above, is_bone)
  }
}

spec fn Selection.splits_no_group(self, groups: UnionFind, cell_count: Int) -> Bool {
  every member: Int {
    @has_member(member, cell_count) == @has_member(groups.smallest_in_set(member), cell_count)
  }
}

spec fn Selection.has_member(self, member: Int, cell_count: Int) -> Bool {
  if member < cell_count { @cells.has(member) } else { @labels.has(member - cell_count) }
}

// Just the bone cells have labels, and two have the same one exactly when they're grouped.
spec fn labels_groups(labels: [Label?], groups: UnionFind, is_bone: [Bool]) -> Bool {
  labels.size <= is_bone.size
    and (every cell, label in labels { (label is not none) == is_bone[cell] })
    and every a in 0..labels.size {
      every b in 0..labels.size {
        if is_bone[a] and is_bone[b] { (labels[a] == labels[b]) == are_grouped(groups, a, b) }
      }
    }
}

spec fn are_grouped(groups: UnionFind, a: Int, b: Int) -> Bool {
  groups.smallest_in_set(a) == groups.smallest_in_set(b)
}

// Looking a member up shortens paths, but leaves the groups as they were.
spec fn same_groups(a: UnionFind, b: UnionFind) -> Bool {
  every member: Int { a.smallest_in_set(member) == b.smallest_in_set(member) }
}
