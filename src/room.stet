// Shares the server's memory among scans. A scan sets aside all that it could ever need before it
// begins, so that another client's scan can't make it run out after hours of slices.
import runtime
import server/slots
import ./scan { Settings }
import ./skyline

// The worst slices are checkerboards, where every other cell is a region. A region takes 64 bytes,
// and there are three lists of them (open, next and ended), each with up to twice the room that it
// uses. That's 192 bytes a cell, and the grids of labels, densities and so on take under 32 more.
const max_bytes_per_cell = 224

// A map adds a mark, a label and a flag for each column, and a fate for each region. It's drawn in
// the room that the regions leave at the end.
const map_bytes_per_cell = 32

// A candidate takes 12 bytes, in a list with up to twice the room that it uses.
const bytes_per_candidate = 24

// Plain rock takes about 12 bytes a cell, or 46 while its map is drawn. These are a little more.
const plain_bytes_per_cell = 15
const plain_bytes_per_cell_with_map = 51

const max_wait = 5s

// A memory limit that's just enough for a scan of plain rock, with the server to itself.
fn least_limit(settings: Settings) -> Size {
  per_cell = if settings.map is none { plain_bytes_per_cell } else { plain_bytes_per_cell_with_map }

  // The runtime stops a scan at three quarters of the limit.
  per_cell * settings.grid.cell_count() * 4 / 3
}

// If even plain rock would be too much for this server, returns how many megabytes it would need.
pub fn megabytes_if_too_large(settings: Settings) -> Size? {
  var least = least_limit(settings)

  // A development build doesn't pack its values as tightly.
  if runtime.read(:development_build) == 1 { least += least / 3 }
  if least > memory_limit() { least.ceil_div(1 << 20) } else { none }
}

fn memory_limit() -> Int { runtime.read(:memory_limit) else Size.largest() }

fn bytes_needed(settings: Settings) -> Size {
  var per_cell = max_bytes_per_cell
  if settings.map is not none {
    per_cell += map_bytes_per_cell
    per_cell += bytes_per_candidate * skyline.max_candidates(settings.min_volume)
  }

  per_cell * settings.grid.cell_count()
}

// Runs a scan once there's room for it, and returns false if there wasn't any in time. Scans get
// half of the process's memory, and one address gets half of that. A larger scan is let in as its
// address's only one, or the server's, since real slices need a fraction of what the worst do.
pub fn run_when_free<E>(settings: Settings, run_scan: fn() fails E) -> Bool fails E {
  budget = memory_limit() / 2
  bytes = bytes_needed(settings)
  ran = slots.run_when_free_by_size(
    "scans",
    bytes,
    budget,
    max_wait,
    max_per_tenant: budget / 2,
    () => {
      run_scan()
      true
    },
  )

  ran is not none
}
