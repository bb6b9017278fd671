// Shares the server's memory among scans. It has two estimates of what a scan takes.
//
// - Plain rock takes the least. A scan is too large if the server couldn't hold even that.
// - The worst slices take the most. A scan sets that much aside before it begins, so that another
//   client's scan can't make it run out after hours of slices. But one that's too large to share
//   the server is let in alone, and then it may run out by itself.
//
// The first and last rows of README.md's table are `limit_that_holds` these, for one cell.
import runtime
import server/slots
import ./scan { Settings }
import ./skyline

const max_wait = 5s

// The runtime stops a scan at three quarters of the memory limit.
fn limit_that_holds(bytes: Size) -> Size { bytes * 4 / 3 }

fn memory_limit() -> Int { runtime.read(:memory_limit) else Size.largest() }

// ## Plain rock, which decides what's too large

// It takes about 12 bytes a cell, or 46 in all while a map is drawn, and this allows a little more.
// In README.md's table, that's a limit of 20, or 68.
fn bytes_for_plain_rock(settings: Settings) -> Size {
  per_cell = if settings.map is none { 15 } else { 51 }
  per_cell * settings.grid.cell_count()
}

// If even plain rock would be too much for this server, returns how many megabytes it would need.
pub fn megabytes_if_too_large(settings: Settings) -> Size? {
  var least = limit_that_holds(bytes_for_plain_rock(settings))

  // A development build doesn't pack its values as tightly.
  if runtime.read(:development_build) == 1 { least += least / 3 }
  if least > memory_limit() { least.ceil_div(1 << 20) } else { none }
}

// ## The worst slices, which decide what's set aside

// They're checkerboards, where every other cell is a region. A region takes 64 bytes, and there are
// three lists of them (open, next and ended), each with up to twice the room that it uses. That's
// 192 bytes a cell, and the grids of labels, densities and so on take under 32 more.
const worst_bytes_per_cell = 224

// A map adds a mark, a label and a flag for each column, and a fate for each region. It's drawn in
// the room that the regions leave at the end.
const extra_bytes_per_cell_for_map = 32

// It also adds candidates, of 12 bytes each, in a list with up to twice the room that it uses.
const extra_bytes_per_candidate = 24

// That's 224 bytes a cell, or with a map, at most 268 plus 12 times `min_volume`. README.md's table
// rounds their limits up to 300, or 360 plus 16 times `min_volume`.
fn bytes_for_worst_slices(settings: Settings) -> Size {
  var per_cell = worst_bytes_per_cell
  if settings.map is not none {
    per_cell += extra_bytes_per_cell_for_map
    per_cell += extra_bytes_per_candidate * skyline.max_candidates(settings.min_volume)
  }

  per_cell * settings.grid.cell_count()
}

// Runs a scan once there's room for it, and returns false if there wasn't any in time. Scans get
// half of the process's memory, and one address gets half of that. A larger scan is let in as its
// address's only one, or the server's, since real slices need a fraction of what the worst do.
pub fn run_when_free<E>(settings: Settings, run_scan: fn() fails E) -> Bool fails E {
  budget = memory_limit() / 2
  bytes = bytes_for_worst_slices(settings)
  ran = slots.run_when_free_by_size(
    "scans",
    bytes,
    budget,
    max_wait,
    max_per_tenant: budget / 2,
    () => {
      run_scan()
      true
    },
  )

  ran is not none
}
