// What a client sends to scan a block.
import ./blocks { Block }
import ./protocol { Format }

pub fn whole_request(block: Block, format: Format) -> List<u8> {
  requests_for(block, format).flat_map(bytes => bytes)
}

// The command that begins the scan, each slice, and the command that ends it.
pub fn requests_for(block: Block, format: Format) -> List<List<u8>> {
  var command =
    "scan width={block.width} height={block.height} bone={block.bone_low}..{block.bone_high}"
  if block.max_air is some(air) {
    command.add(" max_air={air}")
  } else if block.map is not none {
    command.add(" max_air=none")
  }

  if block.min_volume is some(volume) { command.add(" min_volume={volume}") }
  if block.map is some(side) { command.add(" map={side}") }
  if block.margin is some(cells) { command.add(" margin={cells}") }
  if block.cell_nm is some(edges) {
    sizes = edges[..].map(nm => "{nm / 1_000_000}.{(nm % 1_000_000).zero_pad(6)}")
    command.add(" cell_mm={sizes.join(",")}")
  }

  var requests: List<List<u8>> = ["{command} format={format.name}\n".into_bytes()]
  for rows in block.densities {
    var bytes = List<u8>()
    for row in rows {
      match format {
        :text => bytes.extend(row.map(density => "{density}").join(" ") + "\n")
        :u8 => for density in row { bytes.push(u8(density)) }
        :u16le => for density in row { bytes.extend([u8(density % 256), u8(density / 256)]) }
      }
    }

    header = if format is :text { "slice\n" } else { "slice bytes={bytes.size}\n" }
    requests.push(concat([header, bytes]))
  }

  requests.push(copy "end\n".bytes)
  requests
}
