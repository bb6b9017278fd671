// Random blocks for the tests. requests.tests has what a client sends for one, and model.tests has
// what it should be told.
import random
import ./protocol { Format }

// Its densities are indexed by z, y and x. A setting that's none isn't sent, unless it has to be.
pub data Block {
  width: Int,
  height: Int,
  densities: List<List<List<Int>>>,
  bone_low: Int,
  bone_high: Int,
  max_air: Int?,
  min_volume: Int?,
  map: Int? = none,
  margin: Int? = none,
  cell_nm: [Int; 3]? = none,  // `cell_mm` along x, y and z, in millionths
}

// Air is 0 or 1, bone is 3 or 4, and the rest is rock.
pub fn small_block(seed: u32) -> Block {
  var rng = random.new(seed)
  width = 1 + rng.below(6)
  height = 1 + rng.below(6)
  densities = List.filled_by(rng.below(9), _ => {
    List.filled_by(height, _ => List.filled_by(width, _ => rng.below(6)))
  })

  min_volume = 1 + rng.below(4)
  Block { width, height, densities, bone_low: 3, bone_high: 4, max_air: 1, min_volume }
}

// A block with an uneven top and settings of its own, which uses all the densities that the format
// can hold. Many of its cells are at an end of a range, or just outside it.
pub fn varied_block(seed: u32, format: Format, max_side: Int) -> Block {
  var rng = random.new(seed)
  densest = if format is :u8 { 255 } else { 65535 }
  bone_low = pick(edit rng, 0, densest)
  bone_high = pick(edit rng, bone_low, densest)
  max_air: Int? = if bone_low > 0 and rng.chance(0.8) {
    pick(edit rng, 0, bone_low - 1)
  } else {
    none
  }

  min_volume: Int? = if rng.chance(0.8) { 1 + rng.below(5) } else { none }

  air = max_air else -1
  others = [(0, air), (air + 1, bone_low - 1), (bone_high + 1, densest)][..].filter(
    ((low, high)) => low <= high
  )
  width = pick(edit rng, 1, max_side)
  height = 1 + rng.below(max_side / 4 + 1)
  percent = 10 + rng.below(50)
  tops = List.filled_by(width * height, _ => rng.below(4))
  var densities = List.filled_by(2 + rng.below(8), z => List.filled_by(height, y => {
    List.filled_by(width, x => {
      if air >= 0 and z < tops[y * width + x] { return pick(edit rng, 0, air) }
      if others.is_empty() or rng.below(100) < percent {
        return pick(edit rng, bone_low, bone_high)
      }

      (low, high) = others[rng.below(others.size)]
      pick(edit rng, low, high)
    })
  }))

  Block { width, height, densities, bone_low, bone_high, max_air, min_volume }
}

// A block whose bone is sparse and lies deep, so that a wide margin still leaves rock to take off.
pub fn buried_block(seed: u32) -> Block {
  var rng = random.new(seed)
  width = 1 + rng.below(12)
  height = 1 + rng.below(12)
  percent = 1 + rng.below(20)
  tops =
    List.filled_by(width * height, _ => if rng.chance(0.1) { rng.below(24) } else { rng.below(4) })
  densities = List.filled_by(16, z => List.filled_by(height, y => List.filled_by(width, x => {
    if z < tops[y * width + x] { 0 } else if z >= 10 and rng.below(100) < percent { 3 } else { 2 }
  })))

  Block {
    width,
    height,
    densities,
    bone_low: 3,
    bone_high: 3,
    max_air: 0,
    min_volume: 1 + rng.below(4),
  }
}

// The same block, with a map. Its squares and its margin are usually small enough to tell apart.
pub fn Block.with_map(self, seed: u32) -> Block {
  var rng = random.new(~seed)
  map = pick(edit rng, 1, if rng.chance(0.9) { 4 } else { 4096 })
  margin = pick(edit rng, 0, if rng.chance(0.9) { 3 } else { 100 })
  Block { ..self, map, margin: if rng.chance(0.8) { margin } else { none } }
}

// The same block, with a size for its cells. An edge has from 0 to 6 decimals, so that halves and
// whole tenths are common.
pub fn Block.with_cell_size(self, seed: u32) -> Block {
  var rng = random.new(seed ^ 0x5555)
  edges = List.filled_by(3, _ => {
    step = 10.pow(rng.below(7))
    step * pick(edit rng, 1, 10_000_000 / step)
  })

  Block { ..self, cell_nm: [edges[0], edges[1], edges[2]] }
}

// A number from `low` to `high`, which is often one of those two.
fn pick(edit rng: random.Rng, low: Int, high: Int) -> Int {
  match rng.below(8) {
    0 => low
    1 => high
    else => low + rng.below(high - low + 1)
  }
}
