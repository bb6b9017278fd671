// A slow, plain model of what a client should be told about a block. It uses none of the server's
// code.
import ./blocks { Block }
import ./flood_fill { Cell, highest, lowest }

fn bone_of(block: Block) -> List<Cell> {
  var cells = List<Cell>()
  for z, rows in block.densities {
    for y, row in rows {
      for x, density in row {
        if block.bone_low <= density <= block.bone_high { cells.push(Cell { x, y, z }) }
      }
    }
  }

  cells
}

fn depth_of(block: Block, cell: Cell) -> Int {
  air = block.max_air else return cell.z
  cell.z
    - (block.densities.find_where(rows => rows[cell.y][cell.x] > air) else panic("bone isn't air"))
}

fn nearest_tenths(nm: Int) -> Int { (nm + 50_000) / 100_000 }

fn tenths_text(tenths: Int) -> Text { "{tenths / 10}.{tenths % 10}" }

// It's the nearest tenth, unless that promises more rock than there is.
fn depth_text(nm: Int) -> Text {
  nearest = nearest_tenths(nm)
  tenths_text(if nearest * 100_000 > nm { nearest - 1 } else { nearest })
}

fn describe(block: Block, cells: [Cell]) -> Text {
  axes = [cells.map(cell => cell.x), cells.map(cell => cell.y), cells.map(cell => cell.z)]
  box = axes[..].map(axis => "{lowest(axis)}..{highest(axis)}")
  center = axes[..].map(axis => {
    hundredths = (200 * axis.sum() + axis.size) / (2 * axis.size)
    "{hundredths / 100}.{(hundredths % 100).zero_pad(2)}"
  })

  depth = lowest(cells.map(cell => depth_of(block, cell)))
  in_cells =
    "volume={cells.size} x={box[0]} y={box[1]} z={box[2]} center={center.join(",")} depth={depth}"
  edges = block.cell_nm else return in_cells
  size = List.filled_by(3, at => tenths_text(nearest_tenths(Set.of(axes[at]).size * edges[at])))
  "{in_cells} size_mm={size.join(",")} depth_mm={depth_text(depth * edges[2])}"
}

// The entry of the square that begins at (left, front), from every pair of a column and a cell.
fn entry_of(block: Block, left: Int, front: Int, side: Int, pieces: [List<Cell>]) -> Text {
  margin = block.margin else 0
  var has_surface = false, allowances = List<(Int, Int)>()
  for y in front..min(front + side, block.height) {
    for x in left..min(left + side, block.width) {
      top = block.densities.find_where(rows => rows[y][x] > (block.max_air else -1)) else continue
      has_surface = true
      for at, cells in pieces {
        for cell in cells {
          if (cell.x - x).abs() <= margin and (cell.y - y).abs() <= margin {
            allowances.push((cell.z - margin - top, at + 1))
          }
        }
      }
    }
  }

  if not has_surface { return "." }
  (least, id) = allowances.min() else return "-"
  edges = block.cell_nm else return "{max(least, 0)}:{id}"
  "{depth_text(max(least, 0) * edges[2])}:{id}"
}

fn map_lines(block: Block, pieces: [List<Cell>]) -> Text {
  side = block.map else return ""
  var lines = ""
  for y in 0..block.height by side {
    lines.add("map y={y}..{min(y + side - 1, block.height - 1)}")
    for x in 0..block.width by side { lines.add(" {entry_of(block, x, y, side, pieces)}") }
    lines.add("\n")
  }

  lines
}

pub fn expected_reply(block: Block) -> Text { expected_replies(block).join("") }

// The reply to each of the block's requests.
pub fn expected_replies(block: Block) -> List<Text> {
  min_volume = block.min_volume else 8
  bone = bone_of(block)
  regions = flood_fill.regions_of(bone)
  pieces = regions.filter(cells => cells.size >= min_volume)
  specks = regions.filter(cells => cells.size < min_volume)
  var replies: List<Text> = ["ready\n"]
  for z in 0..=block.densities.size {
    var reply = ""
    for at, cells in pieces {
      if flood_fill.last_slice(cells) == z - 1 {
        reply.add("piece id={at + 1} {describe(block, cells)}\n")
      }
    }

    if z < block.densities.size {
      open = flood_fill.regions_of(bone.filter(cell => cell.z <= z))
        .count(cells => flood_fill.last_slice(cells) == z)
      reply.add("ok z={z} open={open}\n")
    } else {
      reply.add(map_lines(block, pieces))
      reply.add("done slices={z} bone_cells={bone.size}")
      reply.add(" pieces={pieces.size} piece_cells={pieces.sum(cells => cells.size)}")
      reply.add(" specks={specks.size} speck_cells={specks.sum(cells => cells.size)}\n")
    }

    replies.push(reply)
  }

  replies
}
