// Draws the map of how much rock can be taken off each square of a block.
import tasks
import ./grid { Grid, Side }
import ./regions { Canceled }
import ./skyline { Mark, PieceId, higher }

pub const max_margin = 100

pub type Margin = Int where 0 <= it <= max_margin

// `side` is the size of a square, and `margin` is the rock to leave above and beside each piece.
pub data MapSettings { side: Side, margin: Margin = 0 }

pub type Entry =
  | dig(Size, PieceId)  // This many cells can come off, and then this piece is in the way.
  | clear
  | no_surface

// The rows of squares, from y=0 up.
pub data DigMap { grid: Grid, side: Side, rows: List<List<Entry>> }

// `tops` has the z of each column's surface, or `slice_count` if the column is all air.
pub data Surface { tops: [u32], slice_count: Size }

// `marks` has each column's highest cell of a piece.
pub fn draw(take marks: List<Mark?>, surface: Surface, grid: Grid, settings: MapSettings) -> DigMap
    fails Canceled {
  require marks.size == surface.tops.size == grid.cell_count()

  strips = spread_along_y(marks, grid, settings.margin)
  var rows = List<List<Entry>>()
  for row in 0..grid.height.ceil_div(settings.side) {
    rows.push(draw_row(row, strips, surface, grid, settings))
  }

  DigMap { grid, side: settings.side, rows }
}

// Returns a strip for each x, with the highest mark that's within `margin` of each y.
fn spread_along_y(take marks: List<Mark?>, grid: Grid, margin: Margin) -> List<List<Mark?>> {
  var strips = List<List<Mark?>>()
  for x in 0..grid.width {
    if not tasks.yield_now() { fail Canceled {} }
    strips.push(spread(List.filled_by(grid.height, y => marks[y * grid.width + x]), margin))
  }

  strips
}

fn draw_row(
  row: Size,
  strips: [List<Mark?>],
  surface: Surface,
  grid: Grid,
  settings: MapSettings,
) -> List<Entry> {
  MapSettings { side, margin } = settings
  var squares = List.filled(grid.width.ceil_div(side), Square {})
  for y in row * side..min((row + 1) * side, grid.height) {
    if not tasks.yield_now() { fail Canceled {} }
    nearest = spread(strips.map(strip => strip[y]), margin)
    for x in 0..grid.width {
      top = surface.tops[y * grid.width + x]
      if top < surface.slice_count {
        allowance = nearest[x].map(mark => Mark { level: mark.level - margin - top, id: mark.id })
        edit square = squares[x / side]
        square = Square { has_surface: true, least: higher(square.least, allowance) }
      }
    }
  }

  squares.map(square => square.entry())
}

// `least` is the least allowance of the square's columns, which may be negative.
data Square { has_surface: Bool = false, least: Mark? = none }

fn Square.entry(self) -> Entry {
  if @least is some(mark) { return :dig(max(mark.level, 0), mark.id) }
  if @has_surface { :clear } else { :no_surface }
}

// Gives each place in a line the highest mark that's within `margin` of it. Each pass joins three
// neighboring spans into one, so the widest margin takes five.
fn spread(take line: List<Mark?>, margin: Margin) -> List<Mark?> {
  var spans = line, reach = 0
  while reach < margin {
    step = min(2 * reach + 1, margin - reach)
    last = spans.size - 1
    spans = List.filled_by(spans.size, at => {
      higher(spans[at], higher(spans[max(at - step, 0)], spans[min(at + step, last)]))
    })

    reach += step
  }

  spans
}
