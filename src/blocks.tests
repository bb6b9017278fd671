// Random blocks for the tests, with what a client sends for each and what it should be told.
import random
import ./flood_fill { Cell, highest, lowest }
import ./protocol { Format }

// Its densities are indexed by z, y and x. A setting that's none isn't sent, unless it has to be.
pub data Block {
  width: Int,
  height: Int,
  densities: List<List<List<Int>>>,
  bone_low: Int,
  bone_high: Int,
  max_air: Int?,
  min_volume: Int?,
  map: Int? = none,
  margin: Int? = none,
  cell_nm: [Int; 3]? = none,  // `cell_mm` along x, y and z, in millionths
}

// Air is 0 or 1, bone is 3 or 4, and the rest is rock.
pub fn small_block(seed: u32) -> Block {
  var rng = random.new(seed)
  width = 1 + rng.below(6)
  height = 1 + rng.below(6)
  densities = List.filled_by(rng.below(9), _ => {
    List.filled_by(height, _ => List.filled_by(width, _ => rng.below(6)))
  })

  min_volume = 1 + rng.below(4)
  Block { width, height, densities, bone_low: 3, bone_high: 4, max_air: 1, min_volume }
}

// A block with an uneven top and settings of its own, which uses all the densities that the format
// can hold. Many of its cells are at an end of a range, or just outside it.
pub fn varied_block(seed: u32, format: Format, max_side: Int) -> Block {
  var rng = random.new(seed)
  densest = if format is :u8 { 255 } else { 65535 }
  bone_low = pick(edit rng, 0, densest)
  bone_high = pick(edit rng, bone_low, densest)
  max_air: Int? = if bone_low > 0 and rng.chance(0.8) {
    pick(edit rng, 0, bone_low - 1)
  } else {
    none
  }

  min_volume: Int? = if rng.chance(0.8) { 1 + rng.below(5) } else { none }

  air = max_air else -1
  others = [(0, air), (air + 1, bone_low - 1), (bone_high + 1, densest)][..].filter(
    ((low, high)) => low <= high
  )
  width = pick(edit rng, 1, max_side)
  height = 1 + rng.below(max_side / 4 + 1)
  percent = 10 + rng.below(50)
  tops = List.filled_by(width * height, _ => rng.below(4))
  var densities = List.filled_by(2 + rng.below(8), z => List.filled_by(height, y => {
    List.filled_by(width, x => {
      if air >= 0 and z < tops[y * width + x] { return pick(edit rng, 0, air) }
      if others.is_empty() or rng.below(100) < percent {
        return pick(edit rng, bone_low, bone_high)
      }

      (low, high) = others[rng.below(others.size)]
      pick(edit rng, low, high)
    })
  }))

  Block { width, height, densities, bone_low, bone_high, max_air, min_volume }
}

// A block whose bone is sparse and lies deep, so that a wide margin still leaves rock to take off.
pub fn buried_block(seed: u32) -> Block {
  var rng = random.new(seed)
  width = 1 + rng.below(12)
  height = 1 + rng.below(12)
  percent = 1 + rng.below(20)
  tops =
    List.filled_by(width * height, _ => if rng.chance(0.1) { rng.below(24) } else { rng.below(4) })
  densities = List.filled_by(16, z => List.filled_by(height, y => List.filled_by(width, x => {
    if z < tops[y * width + x] { 0 } else if z >= 10 and rng.below(100) < percent { 3 } else { 2 }
  })))

  Block {
    width,
    height,
    densities,
    bone_low: 3,
    bone_high: 3,
    max_air: 0,
    min_volume: 1 + rng.below(4),
  }
}

// The same block, with a map. Its squares and its margin are usually small enough to tell apart.
pub fn Block.with_map(self, seed: u32) -> Block {
  var rng = random.new(~seed)
  map = pick(edit rng, 1, if rng.chance(0.9) { 4 } else { 4096 })
  margin = pick(edit rng, 0, if rng.chance(0.9) { 3 } else { 100 })
  Block { ..self, map, margin: if rng.chance(0.8) { margin } else { none } }
}

// The same block, with a size for its cells. An edge has from 0 to 6 decimals, so that halves and
// whole tenths are common.
pub fn Block.with_cell_size(self, seed: u32) -> Block {
  var rng = random.new(seed ^ 0x5555)
  edges = List.filled_by(3, _ => {
    step = 10.pow(rng.below(7))
    step * pick(edit rng, 1, 10_000_000 / step)
  })

  Block { ..self, cell_nm: [edges[0], edges[1], edges[2]] }
}

// A number from `low` to `high`, which is often one of those two.
fn pick(edit rng: random.Rng, low: Int, high: Int) -> Int {
  match rng.below(8) {
    0 => low
    1 => high
    else => low + rng.below(high - low + 1)
  }
}

pub fn Block.request(self, format: Format) -> List<u8> {
  @requests(format).flat_map(bytes => bytes)
}

// The command that begins the scan, each slice, and the command that ends it.
pub fn Block.requests(self, format: Format) -> List<List<u8>> {
  var command = "scan width={@width} height={@height} bone={@bone_low}..{@bone_high}"
  if @max_air is some(air) {
    command.add(" max_air={air}")
  } else if @map is not none {
    command.add(" max_air=none")
  }

  if @min_volume is some(volume) { command.add(" min_volume={volume}") }
  if @map is some(side) { command.add(" map={side}") }
  if @margin is some(cells) { command.add(" margin={cells}") }
  if @cell_nm is some(edges) {
    sizes = edges[..].map(nm => "{nm / 1_000_000}.{(nm % 1_000_000).zero_pad(6)}")
    command.add(" cell_mm={sizes.join(",")}")
  }

  var requests: List<List<u8>> = ["{command} format={format.name}\n".into_bytes()]
  for rows in @densities {
    var bytes = List<u8>()
    for row in rows {
      match format {
        :text => bytes.extend(row.map(density => "{density}").join(" ") + "\n")
        :u8 => for density in row { bytes.push(u8(density)) }
        :u16le => for density in row { bytes.extend([u8(density % 256), u8(density / 256)]) }
      }
    }

    header = if format is :text { "slice\n" } else { "slice bytes={bytes.size}\n" }
    requests.push(concat([header, bytes]))
  }

  requests.push(copy "end\n".bytes)
  requests
}

fn Block.bone(self) -> List<Cell> {
  var cells = List<Cell>()
  for z, rows in @densities {
    for y, row in rows {
      for x, density in row {
        if @bone_low <= density <= @bone_high { cells.push(Cell { x, y, z }) }
      }
    }
  }

  cells
}

fn Block.depth(self, cell: Cell) -> Int {
  air = @max_air else return cell.z
  cell.z - (@densities.find_where(rows => rows[cell.y][cell.x] > air) else panic("bone isn't air"))
}

fn nearest_tenths(nm: Int) -> Int { (nm + 50_000) / 100_000 }

fn tenths_text(tenths: Int) -> Text { "{tenths / 10}.{tenths % 10}" }

// It's the nearest tenth, unless that promises more rock than there is.
fn depth_text(nm: Int) -> Text {
  nearest = nearest_tenths(nm)
  tenths_text(if nearest * 100_000 > nm { nearest - 1 } else { nearest })
}

fn Block.describe(self, cells: [Cell]) -> Text {
  axes = [cells.map(cell => cell.x), cells.map(cell => cell.y), cells.map(cell => cell.z)]
  box = axes[..].map(axis => "{lowest(axis)}..{highest(axis)}")
  center = axes[..].map(axis => {
    hundredths = (200 * axis.sum() + axis.size) / (2 * axis.size)
    "{hundredths / 100}.{(hundredths % 100).zero_pad(2)}"
  })

  depth = lowest(cells.map(cell => @depth(cell)))
  in_cells =
    "volume={cells.size} x={box[0]} y={box[1]} z={box[2]} center={center.join(",")} depth={depth}"
  edges = @cell_nm else return in_cells
  size = List.filled_by(3, at => tenths_text(nearest_tenths(Set.of(axes[at]).size * edges[at])))
  "{in_cells} size_mm={size.join(",")} depth_mm={depth_text(depth * edges[2])}"
}

// The entry of the square that begins at (left, front), from every pair of a column and a cell.
fn Block.entry(self, left: Int, front: Int, side: Int, pieces: [List<Cell>]) -> Text {
  margin = @margin else 0
  var has_surface = false, allowances = List<(Int, Int)>()
  for y in front..min(front + side, @height) {
    for x in left..min(left + side, @width) {
      top = @densities.find_where(rows => rows[y][x] > (@max_air else -1)) else continue
      has_surface = true
      for at, cells in pieces {
        for cell in cells {
          if (cell.x - x).abs() <= margin and (cell.y - y).abs() <= margin {
            allowances.push((cell.z - margin - top, at + 1))
          }
        }
      }
    }
  }

  if not has_surface { return "." }
  (least, id) = allowances.min() else return "-"
  edges = @cell_nm else return "{max(least, 0)}:{id}"
  "{depth_text(max(least, 0) * edges[2])}:{id}"
}

fn Block.map_lines(self, pieces: [List<Cell>]) -> Text {
  side = @map else return ""
  var lines = ""
  for y in 0..@height by side {
    lines.add("map y={y}..{min(y + side - 1, @height - 1)}")
    for x in 0..@width by side { lines.add(" {@entry(x, y, side, pieces)}") }
    lines.add("\n")
  }

  lines
}

pub fn Block.expected_reply(self) -> Text { @expected_replies().join("") }

// The reply to each of `requests`.
pub fn Block.expected_replies(self) -> List<Text> {
  min_volume = @min_volume else 8
  bone = @bone()
  regions = flood_fill.regions_of(bone)
  pieces = regions.filter(cells => cells.size >= min_volume)
  specks = regions.filter(cells => cells.size < min_volume)
  var replies: List<Text> = ["ready\n"]
  for z in 0..=@densities.size {
    var reply = ""
    for at, cells in pieces {
      if flood_fill.last_slice(cells) == z - 1 {
        reply.add("piece id={at + 1} {@describe(cells)}\n")
      }
    }

    if z < @densities.size {
      open = flood_fill.regions_of(bone.filter(cell => cell.z <= z))
        .count(cells => flood_fill.last_slice(cells) == z)
      reply.add("ok z={z} open={open}\n")
    } else {
      reply.add(@map_lines(pieces))
      reply.add("done slices={z} bone_cells={bone.size}")
      reply.add(" pieces={pieces.size} piece_cells={pieces.sum(cells => cells.size)}")
      reply.add(" specks={specks.size} speck_cells={specks.sum(cells => cells.size)}\n")
    }

    replies.push(reply)
  }

  replies
}
