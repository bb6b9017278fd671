// The measurements of some bone cells. They take the same room however many cells there are, and
// two sets of them can be joined without the cells, so old slices needn't be kept.
part proofs/measurements

// The cells' lowest and highest coordinate on one axis, and the sum of all their coordinates.
pub data Extent { low: u32, high: u32, sum: Int }

// `depth` is how far the shallowest cell lies below the block's surface.
pub data Measurements { volume: Int, x: Extent, y: Extent, z: Extent, depth: u32 }

pub type Coordinate = Decimal(2)

pub spec fn total_volume(parts: [Measurements]) -> Int { parts.sum(part => part.volume) }

// `whole` has just the measurements that `parts` have together.
pub spec fn is_made_of(whole: Measurements, parts: [Measurements]) -> Bool {
  opaque
  whole.volume == total_volume(parts)
    and spans(whole.x, parts.map(part => part.x))
    and spans(whole.y, parts.map(part => part.y))
    and spans(whole.z, parts.map(part => part.z))
    and (every part in parts { whole.depth <= part.depth })
    and (any part in parts { whole.depth == part.depth })
}

// The `parts` that belong to `owner`, given a list of each one's owner.
pub spec fn parts_of(owner: Int, owners: [Int], parts: [Measurements]) -> [Measurements] {
  if parts.is_empty() { return [] }
  last = parts.size - 1
  before = parts_of(owner, owners, parts[..last])
  if owners.get(last) is some(found) and found == owner { before + [parts[last]] } else { before }
}

spec fn spans(whole: Extent, parts: [Extent]) -> Bool {
  opaque
  whole.sum == parts.sum(part => part.sum)
    and (every part in parts { whole.low <= part.low and part.high <= whole.high })
    and (any part in parts { whole.low == part.low })
    and (any part in parts { whole.high == part.high })
}

fn Extent.of_cell(at: u32) -> Extent { Extent { low: at, high: at, sum: at } }

fn Extent.joined(self, other: Extent) -> Extent {
  Extent { low: min(@low, other.low), high: max(@high, other.high), sum: @sum + other.sum }
}

pub fn Measurements.of_cell(x: u32, y: u32, z: u32, depth: u32) -> Measurements {
  claim result.volume == 1 and result.depth == depth
  claim result.x.low == result.x.high == result.x.sum == x
  claim result.y.low == result.y.high == result.y.sum == y
  claim result.z.low == result.z.high == result.z.sum == z

  Measurements {
    volume: 1,
    x: Extent.of_cell(x),
    y: Extent.of_cell(y),
    z: Extent.of_cell(z),
    depth,
  }
}

// The two must have no cell in common.
pub fn Measurements.joined(self, other: Measurements) -> Measurements {
  Measurements {
    volume: @volume + other.volume,
    x: @x.joined(other.x),
    y: @y.joined(other.y),
    z: @z.joined(other.z),
    depth: min(@depth, other.depth),
  }
}

// The mean position of the cells. It may lie outside the bone, if that's curved.
pub fn Measurements.center(self) -> [Coordinate; 3] {
  claim is_mean(result[0], @x.sum, @volume)
  claim is_mean(result[1], @y.sum, @volume)
  claim is_mean(result[2], @z.sum, @volume)

  [mean(@x.sum, @volume), mean(@y.sum, @volume), mean(@z.sum, @volume)]
}

// It's the nearest hundredth to the exact mean, or the higher of two that are as near.
pub spec fn is_mean(mean: Coordinate, sum: Int, count: Int) -> Bool {
  sum < 0 or count <= 0 or -count < 2 * mean.units * count - 200 * sum <= count
}

fn mean(sum: Int, count: Int) -> Coordinate {
  // It's within half a hundredth of the exact mean.
  claim if count > 0 { (200 * sum - 2 * result.units * count).abs() <= count }
  claim is_mean(result, sum, count)

  Coordinate.from_ratio(sum, count, :half_up) else panic("there's at least one cell")
}
