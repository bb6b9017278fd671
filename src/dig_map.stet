// Draws the map of how much rock can be taken off each square of a block.
part dig_map_spec, proofs/dig_map

import ./grid { Grid, Side }
import ./skyline { Mark, PieceId, higher }
import ./surface { Surface }
import ./turns { Canceled, share_core }

pub const max_margin = 100

pub type Margin = Int where 0 <= it <= max_margin

// `side` is the size of a square, and `margin` is the rock to leave above and beside each piece.
pub data MapSettings { side: Side, margin: Margin = 0 }

pub type Entry =
  | dig(Size, PieceId)  // This many cells can come off, and then this piece is in the way.
  | clear
  | no_surface

// The rows of squares, from y=0 up.
pub data DigMap { grid: Grid, side: Side, rows: List<List<Entry>> }

// `marks` has each column's highest cell of a piece.
pub fn draw(take marks: List<Mark?>, surface: Surface, grid: Grid, settings: MapSettings) -> DigMap
    fails Canceled {
  require marks.size == surface.air_cells.size == grid.cell_count()

  spec site = Site { marks: old marks, surface, grid, settings }
  claim if succeeds { result.is_right_for(site) }

  strips = spread_along_y(marks, grid, settings.margin, proof_only(site))
  var rows = List<List<Entry>>()
  for row in 0..grid.height.ceil_div(settings.side) {
    rows.push(draw_row(row, strips, surface, grid, settings, proof_only(site)))
  }

  DigMap { grid, side: settings.side, rows }
}

// Returns a strip for each x, with the highest mark that's within `margin` of each y.
fn spread_along_y(
  take marks: List<Mark?>,
  grid: Grid,
  margin: Margin,
  site: ProofOnly<Site>,
) -> List<List<Mark?>> {
  proved require site.grid == grid, site.settings.margin == margin
  proved require site.marks == marks
  claim if succeeds { result.size == grid.width and site.has_strips(result) }

  var strips = List<List<Mark?>>()
  for x in 0..grid.width {
    share_core()
    line = List.filled_by(grid.height, y => marks[y * grid.width + x])
    proof marks_make_a_strip(site, marks, line, x)
    strip = spread(line, margin)
    prove every y, found in strip { site.has_highest(found, Column { x, y }, 0, margin) } by {
      spreading_along_y(site, line, found, Column { x, y }, margin)
    }

    strips.push(strip)
  }

  strips
}

fn draw_row(
  row: Size,
  strips: [List<Mark?>],
  surface: Surface,
  grid: Grid,
  settings: MapSettings,
  site: ProofOnly<Site>,
) -> List<Entry> {
  proved require site.grid == grid, site.settings == settings, site.surface == surface
  proved require strips.size == grid.width, site.has_strips(strips)
  claim if succeeds { site.has_row(row, result) }

  MapSettings { side, margin } = settings
  var squares = List.filled(grid.width.ceil_div(side), Square {})
  first = row * side
  end = min((row + 1) * side, grid.height)
  prove every at, square in squares {
    site.has_square(square, row, at, Column { x: 0, y: first })
  } by {
    square_begins_empty(site, row, at)
  }

  for y in first..end {
    invariant site.has_squares(squares, row, Column { x: 0, y })

    share_core()
    line = strips.map(strip => strip[y])
    prove every x, mark in line { site.has_highest(mark, Column { x, y }, 0, margin) } by {
      prove site.has_strip(strips[x], x, margin)
    }

    nearest = spread(line, margin)
    prove every x, found in nearest {
      site.has_highest(found, Column { x, y }, margin, margin)
    } by {
      spreading_along_x(site, line, found, Column { x, y }, margin)
    }

    prove y / side == row
    add_columns(edit squares, y, nearest, surface, settings, site)
  }

  squares.map(square => square.entry())
}

// Adds each column at this `y` to its square. `nearest` has the highest mark within its margin.
fn add_columns(
  edit squares: [Square],
  y: Size,
  nearest: [Mark?],
  surface: Surface,
  settings: MapSettings,
  site: ProofOnly<Site>,
) {
  spec row = y / settings.side
  proved require site.settings == settings, site.surface == surface, y < site.grid.height
  proved require site.has_nearest(nearest, y), site.has_squares(squares, row, Column { x: 0, y })
  claim site.has_squares(squares, row, Column { x: 0, y: y + 1 })

  MapSettings { side, margin } = settings
  for x, found in nearest {
    invariant site.has_squares(squares, row, Column { x, y })

    top = surface.top(y * nearest.size + x) else continue
    prove top == site.top(Column { x, y })
    allowance = found.map(mark => Allowance { cells: mark.z - margin - top, id: mark.id })
    edit square = squares[x / side]
    square = Square { has_surface: true, least: lesser(square.least, allowance) }
  }
}

// How many cells can come off a column before this piece is in the way. It's negative if the
// piece's margin reaches above the surface.
data Allowance { cells: Int, id: PieceId }

// Of two that allow as much, it's the one with the lower id.
fn lesser(a: Allowance?, b: Allowance?) -> Allowance? {
  first = a else return b
  second = b else return a
  if (first.cells, first.id) <= (second.cells, second.id) { a } else { b }
}

// `least` is the least allowance of the square's columns.
data Square { has_surface: Bool = false, least: Allowance? = none }

fn Square.entry(self) -> Entry {
  if @least is some(least) { return :dig(max(least.cells, 0), least.id) }
  if @has_surface { :clear } else { :no_surface }
}

// Gives each place in a line the highest mark that's within `margin` of it. Each pass joins three
// neighboring spans into one, so the widest margin takes five.
fn spread(line: [Mark?], margin: Margin) -> List<Mark?> {
  claim is_spread(result, line, margin)

  var spans = copy line, reach = 0
  while reach < margin {
    // Each place has the highest mark that's within `reach` of it.
    invariant 0 <= reach <= margin and is_spread(spans, line, reach)

    spec before = spans
    step = min(2 * reach + 1, margin - reach)
    last = spans.size - 1
    spans = List.filled_by(spans.size, at => {
      higher(spans[at], higher(spans[max(at - step, 0)], spans[min(at + step, last)]))
    })

    prove every at, found in spans { is_highest_near(found, line, at, reach + step) } by {
      three_spans_join(before, line, reach, step, at)
    }

    reach += step
  }

  spans
}
