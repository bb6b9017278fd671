// Why spreading the marks, and taking the least in each square, draws the right map.
part of dig_map

// ## Spreading along a line

spec fn is_as_high(found: Mark?, z: Int, id: Int) -> Bool {
  found is some(mark) and (mark.z < z or (mark.z == z and mark.id <= id))
}

spec fn outranks(a: Mark?, b: Mark?) -> Bool {
  if b is some(mark) { is_as_high(a, mark.z, mark.id) } else { true }
}

spec fn is_highest_near(found: Mark?, line: [Mark?], at: Int, reach: Int) -> Bool {
  opaque
  (every other, mark in line {
    if (other - at).abs() <= reach { outranks(found, mark) }
  }) and any other in 0..line.size { (other - at).abs() <= reach and found == line[other] }
}

spec fn is_spread(spans: [Mark?], line: [Mark?], reach: Int) -> Bool {
  spans.size == line.size and every at, found in spans { is_highest_near(found, line, at, reach) }
}

proof fn three_spans_join(spans: [Mark?], line: [Mark?], reach: Int, step: Int, at: Int) {
  require is_spread(spans, line, reach), 0 <= reach, 0 <= step <= 2 * reach + 1, 0 <= at < line.size

  spec left = max(at - step, 0)
  spec right = min(at + step, line.size - 1)
  claim is_highest_near(
    higher(spans[at], higher(spans[left], spans[right])),
    line,
    at,
    reach + step,
  )
}

// ## Spreading over the block

spec fn Site.has_highest(self, found: Mark?, column: Column, x_reach: Int, y_reach: Int) -> Bool {
  opaque
  (every pair: Pair {
    if pair.column == column and @has_cell(pair, x_reach, y_reach) {
      is_as_high(found, pair.z, pair.id)
    }
  })
    and if found is some(mark) {
      @has_cell(Pair { column, z: mark.z, id: mark.id }, x_reach, y_reach)
    } else {
      true
    }
}

spec fn Site.has_strip(self, strip: [Mark?], x: Int, reach: Int) -> Bool {
  opaque
  strip.size == @grid.height
    and every y, found in strip { @has_highest(found, Column { x, y }, 0, reach) }
}

spec fn Site.has_strips(self, strips: [List<Mark?>]) -> Bool {
  every x, strip in strips { @has_strip(strip, x, @settings.margin) }
}

spec fn Site.has_nearest(self, nearest: [Mark?], y: Int) -> Bool {
  nearest.size == @grid.width and every x, found in nearest {
    @has_highest(found, Column { x, y }, @settings.margin, @settings.margin)
  }
}

proof fn marks_make_a_strip(site: Site, marks: [Mark?], line: [Mark?], x: Int) {
  require site.marks == marks, 0 <= x < site.grid.width, line.size == site.grid.height
  require every y, found in line {
    marks.get(y * site.grid.width + x) is some(mark) and mark == found
  }

  claim site.has_strip(line, x, 0)
}

proof fn cell_along_y(site: Site, pair: Pair, reach: Int) {
  claim site.has_cell(pair, 0, reach) == any y in 0..site.grid.height {
    (y - pair.column.y).abs() <= reach
      and site.has_cell(Pair { ..pair, column: Column { x: pair.column.x, y } }, 0, 0)
  }
}

proof fn cell_along_x(site: Site, pair: Pair, reach: Int) {
  claim site.has_cell(pair, reach, reach) == any x in 0..site.grid.width {
    (x - pair.column.x).abs() <= reach
      and site.has_cell(Pair { ..pair, column: Column { x, y: pair.column.y } }, 0, reach)
  }
}

proof fn spreading_along_y(site: Site, line: [Mark?], found: Mark?, column: Column, reach: Int) {
  require site.has_strip(line, column.x, 0)
  require is_highest_near(found, line, column.y, reach)
  claim site.has_highest(found, column, 0, reach)

  prove every pair: Pair {
    if pair.column == column and site.has_cell(pair, 0, reach) {
      is_as_high(found, pair.z, pair.id)
    }
  } by {
    cell_along_y(site, pair, reach)
  }
}

proof fn spreading_along_x(site: Site, line: [Mark?], found: Mark?, column: Column, reach: Int) {
  require line.size == site.grid.width
  require every x, mark in line { site.has_highest(mark, Column { x, y: column.y }, 0, reach) }
  require is_highest_near(found, line, column.x, reach)
  claim site.has_highest(found, column, reach, reach)

  prove every pair: Pair {
    if pair.column == column and site.has_cell(pair, reach, reach) {
      is_as_high(found, pair.z, pair.id)
    }
  } by {
    cell_along_x(site, pair, reach)
  }
}

// ## The least in a square

spec fn Column.is_before(self, next: Column) -> Bool {
  @y < next.y or (@y == next.y and @x < next.x)
}

spec fn allows_no_more(found: Allowance?, cells: Int, id: Int) -> Bool {
  found is some(least) and (least.cells < cells or (least.cells == cells and least.id <= id))
}

// The square sums up just its columns that come before `next`.
spec fn Site.has_square(self, square: Square, row: Int, at: Int, next: Column) -> Bool {
  opaque
  square.has_surface
      == (any column: Column { @is_in_square(column, row, at) and column.is_before(next) })
    and (every pair: Pair {
      if @counts(pair, row, at) and pair.column.is_before(next) {
        allows_no_more(square.least, @allowance(pair), pair.id)
      }
    })
    and if square.least is some(least) {
      any pair: Pair {
        @counts(pair, row, at) and least.cells == @allowance(pair) and least.id == pair.id
      }
    } else {
      true
    }
}

spec fn Site.has_squares(self, squares: [Square], row: Int, next: Column) -> Bool {
  every at, square in squares { @has_square(square, row, at, next) }
}

proof fn square_begins_empty(site: Site, row: Int, at: Int) {
  claim site.has_square(Square {}, row, at, Column { x: 0, y: row * site.settings.side })
}
