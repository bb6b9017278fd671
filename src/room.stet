// Shares the server's memory among scans. A scan sets aside all that it could ever need before it
// begins, so that another client's scan can't make it run out after hours of slices.
import runtime
import server/slots
import ./grid { Grid }

// The worst slices are checkerboards, where every other cell is a piece. A piece takes 64 bytes,
// and there are three lists of them (open, next and ended), each with up to twice the room that it
// uses. That's 192 bytes a cell, and the grids of labels, densities and so on take under 32 more.
const max_bytes_per_cell = 224

const max_wait = 5s

// Runs a scan once there's room for it, and returns false if there wasn't any in time. Scans get
// half of the process's memory, and one address gets half of that. A larger scan is let in as its
// address's only one, or the server's, since real slices need a fraction of what the worst do.
pub fn run_when_free<E>(grid: Grid, run_scan: fn() fails E) -> Bool fails E {
  budget = (runtime.read(:memory_limit) else Size.largest()) / 2
  bytes = max_bytes_per_cell * grid.cell_count()
  ran = slots.run_when_free_by_size(
    "scans",
    bytes,
    budget,
    max_wait,
    max_per_tenant: budget / 2,
    () => {
      run_scan()
      true
    },
  )

  ran is not none
}
