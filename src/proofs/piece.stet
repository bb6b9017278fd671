// Lemmas for showing that a piece is made of its cells.
part of piece

pub proof fn made_of_itself(piece: Piece) { claim is_made_of(piece, [piece]) }

pub proof fn joining_adds_a_part(whole: Piece, parts: [Piece], part: Piece) {
  require is_made_of(whole, parts)
  claim if whole.joined(part) returns joined { is_made_of(joined, parts + [part]) }
}

pub proof fn parts_of_a_part(whole: Piece, part: Piece, inner: [Piece], others: [Piece]) {
  require is_made_of(part, inner), is_made_of(whole, [part] + others)
  claim is_made_of(whole, inner + others)

  spans_of_a_span(whole.x, part.x, inner.map(each => each.x), others.map(each => each.x))
  spans_of_a_span(whole.y, part.y, inner.map(each => each.y), others.map(each => each.y))
  spans_of_a_span(whole.z, part.z, inner.map(each => each.z), others.map(each => each.z))
}

proof fn spans_of_a_span(whole: Extent, part: Extent, inner: [Extent], others: [Extent]) {
  require spans(part, inner), spans(whole, [part] + others)
  claim spans(whole, inner + others)
}
