// Lemmas for showing that some measurements are those of their parts.
part of measurements

pub proof fn made_of_itself(whole: Measurements) { claim is_made_of(whole, [whole]) }

pub proof fn joining_adds_a_part(whole: Measurements, parts: [Measurements], part: Measurements) {
  require is_made_of(whole, parts)
  claim if whole.joined(part) returns joined { is_made_of(joined, parts + [part]) }
}

pub proof fn parts_of_a_part(
  whole: Measurements,
  part: Measurements,
  inner: [Measurements],
  others: [Measurements],
) {
  require is_made_of(part, inner), is_made_of(whole, [part] + others)
  claim is_made_of(whole, inner + others)

  spans_of_a_span(whole.x, part.x, inner.map(each => each.x), others.map(each => each.x))
  spans_of_a_span(whole.y, part.y, inner.map(each => each.y), others.map(each => each.y))
  spans_of_a_span(whole.z, part.z, inner.map(each => each.z), others.map(each => each.z))
}

proof fn spans_of_a_span(whole: Extent, part: Extent, inner: [Extent], others: [Extent]) {
  require spans(part, inner), spans(whole, [part] + others)
  claim spans(whole, inner + others)
}

pub proof fn reaches_as_far_as_its_parts(
  whole: Measurements,
  level: [Measurements],
  higher: [Measurements],
  z: Int,
) {
  require is_made_of(whole, level + higher), higher.is_empty() or not level.is_empty()
  require every part in level { part.z.high == z }, every part in higher { part.z.high <= z }
  claim whole.z.high == z
}

pub proof fn no_part_is_shallower(
  whole: Measurements,
  owners: [Int],
  parts: [Measurements],
  at: Int,
) {
  require 0 <= at < parts.size <= owners.size,
    is_made_of(whole, parts_of(owners[at], owners, parts))
  claim whole.depth <= parts[at].depth

  owner_has_its_part(owners, parts, at)
}

proof fn owner_has_its_part(owners: [Int], parts: [Measurements], at: Int) {
  require 0 <= at < parts.size <= owners.size
  claim parts_of(owners[at], owners, parts).has(parts[at])
}

pub proof fn order_is_ignored(whole: Measurements, a: [Measurements], b: [Measurements]) {
  require is_made_of(whole, a), is_permutation(a, b)
  claim is_made_of(whole, b)

  spans_in_any_order(whole.x, a, b, part => part.x)
  spans_in_any_order(whole.y, a, b, part => part.y)
  spans_in_any_order(whole.z, a, b, part => part.z)
}

proof fn spans_in_any_order(
  whole: Extent,
  a: [Measurements],
  b: [Measurements],
  axis: fn(Measurements) -> Extent,
) {
  require spans(whole, a.map(axis)), is_permutation(a, b)
  claim spans(whole, b.map(axis))
}

// ## Groups of groups

// The `parts` that belong to a group which belongs to `owner`.
pub spec fn parts_within(
  owner: Int,
  group_owners: [Int],
  owners: [Int],
  parts: [Measurements],
) -> [Measurements] {
  if parts.is_empty() { return [] }
  last = parts.size - 1
  before = parts_within(owner, group_owners, owners, parts[..last])
  is_within =
    owners.get(last) is some(group) and group_owners.get(group) is some(found) and found == owner
  if is_within { before + [parts[last]] } else { before }
}

proof fn one_more_group(
  owner: Int,
  group_owners: [Int],
  count: Int,
  owners: [Int],
  parts: [Measurements],
) {
  require 0 <= count < group_owners.size

  spec before = parts_within(owner, group_owners[..count], owners, parts)
  spec after = parts_within(owner, group_owners[..count + 1], owners, parts)
  claim if group_owners[count] == owner {
    is_permutation(after, before + parts_of(count, owners, parts))
  } else {
    after == before
  }

  if not parts.is_empty() {
    one_more_group(owner, group_owners, count, owners, parts[..parts.size - 1])
  }
}

proof fn no_groups(owner: Int, owners: [Int], parts: [Measurements]) {
  claim parts_within(owner, [], owners, parts) == []
}

// A whole that's made of some groups is made of their parts.
pub proof fn parts_of_groups(
  whole: Measurements,
  owner: Int,
  others: [Measurements],
  group_owners: [Int],
  groups: [Measurements],
  owners: [Int],
  parts: [Measurements],
) {
  require groups.size <= group_owners.size
  require every at, group in groups { is_made_of(group, parts_of(at, owners, parts)) }
  require is_made_of(whole, others + parts_of(owner, group_owners, groups))
  decreases groups.size
  claim is_made_of(whole, others + parts_within(owner, group_owners[..groups.size], owners, parts))

  if groups.is_empty() {
    no_groups(owner, owners, parts)
    return
  }

  last = groups.size - 1
  one_more_group(owner, group_owners, last, owners, parts)
  if group_owners[last] != owner {
    parts_of_groups(whole, owner, others, group_owners, groups[..last], owners, parts)
    return
  }

  inner = parts_of(last, owners, parts)
  rest = parts_of(owner, group_owners, groups[..last])
  order_is_ignored(
    whole,
    others + parts_of(owner, group_owners, groups),
    [groups[last]] + (others + rest),
  )
  parts_of_a_part(whole, groups[last], inner, others + rest)
  parts_of_groups(whole, owner, inner + others, group_owners, groups[..last], owners, parts)
  order_is_ignored(
    whole,
    inner + others + parts_within(owner, group_owners[..last], owners, parts),
    others + parts_within(owner, group_owners[..groups.size], owners, parts),
  )
}
