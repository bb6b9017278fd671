// Finds the highest cell of a reported piece in each column, as the slices go by.
//
// When a cell arrives, nobody knows yet whether its region will be a piece, or under what id. So
// each cell that might be its column's highest is kept as a candidate until its region ends.
import ./grid { Grid }
import ./regions { Label, Regions }
import ./turns { Canceled, share_core_now_and_then }

pub type PieceId = Int where it >= 1

// The slice where a piece is met, and which piece that is.
pub data Mark { z: Int, id: PieceId }

// Of two in the same slice, it's the one with the lower id.
pub fn higher(a: Mark?, b: Mark?) -> Mark? {
  first = a else return b
  second = b else return a
  if (first.z, first.id) <= (second.z, second.id) { a } else { b }
}

// A cell of the open region that has this label.
data Candidate { column: u32, z: u32, label: Label }

// What the next slice, or the scan's end, makes of an open region.
type Fate = continued(Label) | piece(PieceId) | speck

pub type Skyline {
  min_volume: Int,
  // The latest slice's labels, and whether each of those regions has enough cells for a piece.
  labels: List<Label?>,
  is_large: List<Bool> = [],
  candidates: List<Candidate> = [],
  // A column is covered once it has a cell of a large region. No later cell can be its highest.
  is_covered: List<Bool>,
  // Each column's highest cell among the pieces that have ended.
  marks: List<Mark?>,
}

// The most candidates that a column can have. It only gains one while those that it has are in
// small regions, which began under `min_volume` slices ago, and never in two slices running.
pub fn max_candidates(min_volume: Int) -> Int { min_volume.ceil_div(2) }

pub fn Skyline.new(grid: Grid, min_volume: Int) -> Skyline {
  Skyline {
    min_volume,
    labels: List<Label?>.filled(grid.cell_count(), none),
    is_covered: List.filled(grid.cell_count(), false),
    marks: List<Mark?>.filled(grid.cell_count(), none),
  }
}

// Catches up with `regions`, which have just had slice `z`. `piece_count` is how many pieces ended
// before that. A failure leaves the skyline half changed, and of no more use.
pub fn Skyline.add_slice(edit self, regions: Regions, z: u32, piece_count: Int) fails Canceled {
  require regions.labels.size == @labels.size

  @settle(fates_of(@is_large, @labels, regions.labels, piece_count))
  @is_large = regions.open.map(region => region.volume >= @min_volume)
  for column, found in regions.labels {
    share_core_now_and_then(column)

    // Bone right below bone is in the same region, so it's never the highest.
    if found is some(label) and @labels[column] is none and not @is_covered[column] {
      @candidates.push(Candidate { column: u32(column), z, label })
    }

    @labels[column] = found
  }

  for at, candidate in @candidates {
    share_core_now_and_then(at)
    if @is_large[candidate.label] { @is_covered[candidate.column] = true }
  }
}

// Ends the regions that are still open, and returns the z and the id of each column's highest cell.
pub fn Skyline.finish(take self, piece_count: Int) -> List<Mark?> fails Canceled {
  @settle(fates_of(@is_large, @labels, [], piece_count))
  @marks
}

// The fate of each region in the slice `above`. Those that end get their ids in order.
fn fates_of(is_large: [Bool], above: [Label?], below: [Label?], piece_count: Int) -> List<Fate> {
  var fates = List.filled(is_large.size, Fate.speck)
  for column, found in below {
    share_core_now_and_then(column)
    if found is some(lower) and above[column] is some(upper) { fates[upper] = :continued(lower) }
  }

  var id = piece_count
  for label in 0..fates.size {
    share_core_now_and_then(label)
    if is_large[label] and fates[label] is :speck {
      id += 1
      fates[label] = :piece(id)
    }
  }

  fates
}

// Relabels the candidates whose regions go on, marks those of pieces, and forgets those of specks.
fn Skyline.settle(edit self, fates: [Fate]) {
  var kept = 0
  for at in 0..@candidates.size {
    share_core_now_and_then(at)
    Candidate { column, z, label } = @candidates[at]
    match fates[label] {
      :continued(next) => {
        @candidates[kept] = Candidate { column, z, label: next }
        kept += 1
      }
      :piece(id) => @marks[column] = higher(@marks[column], Mark { z, id })
      :speck => {}
    }
  }

  @candidates.truncate(kept)
}
