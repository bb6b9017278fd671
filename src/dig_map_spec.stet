// What it means for a map to be right. It's all for claims, and none of it runs.
part of dig_map

// All that a map depends on.
pub spec data Site { marks: List<Mark?>, surface: Surface, grid: Grid, settings: MapSettings }

pub spec fn DigMap.is_right_for(self, site: Site) -> Bool {
  opaque
  @grid == site.grid
    and @side == site.settings.side
    and @rows.size == @grid.height.ceil_div(@side)
    and every row, entries in @rows { site.has_row(row, entries) }
}

spec fn Site.has_row(self, row: Int, entries: [Entry]) -> Bool {
  opaque
  entries.size == @grid.width.ceil_div(@settings.side)
    and every at, entry in entries { @has_entry(row, at, entry) }
}

spec fn Site.has_entry(self, row: Int, at: Int, entry: Entry) -> Bool {
  opaque
  has_surface = any column: Column { @is_in_square(column, row, at) }
  match entry {
    :no_surface => not has_surface
    :clear => has_surface and every pair: Pair { not @counts(pair, row, at) }
    :dig(depth, id) => any least: Pair {
      @counts(least, row, at)
        and depth == max(@allowance(least), 0)
        and id == least.id
        and every pair: Pair {
          if @counts(pair, row, at) {
            @allowance(least) < @allowance(pair)
              or (@allowance(least) == @allowance(pair) and id <= pair.id)
          }
        }
    }
  }
}

pub spec data Column { x: Int, y: Int }

// A column, with the z and the id of a mark.
spec data Pair { column: Column, z: Int, id: Int }

spec fn Site.counts(self, pair: Pair, row: Int, at: Int) -> Bool {
  @is_in_square(pair.column, row, at) and @has_cell(pair, @settings.margin, @settings.margin)
}

spec fn Site.allowance(self, pair: Pair) -> Int { pair.z - @settings.margin - @top(pair.column) }

// The column is in that square, and has a surface.
spec fn Site.is_in_square(self, column: Column, row: Int, at: Int) -> Bool {
  opaque
  0 <= column.x < @grid.width
    and 0 <= column.y < @grid.height
    and column.x / @settings.side == at
    and column.y / @settings.side == row
    and not @is_all_air(column)
}

pub spec fn Site.top(self, column: Column) -> Int {
  opaque
  Int(@surface.air_cells.get(column.y * @grid.width + column.x) else 0)
}

pub spec fn Site.is_all_air(self, column: Column) -> Bool { @top(column) >= @surface.slice_count }

pub spec fn Site.mark(self, column: Column) -> Mark? {
  opaque
  if not (0 <= column.x < @grid.width and 0 <= column.y < @grid.height) { return none }
  if @marks.get(column.y * @grid.width + column.x) is some(found) { found } else { none }
}

// There's such a mark, no further than this from the pair's column.
spec fn Site.has_cell(self, pair: Pair, x_reach: Int, y_reach: Int) -> Bool {
  opaque
  any other: Column {
    @mark(other) is some(mark)
      and mark.z == pair.z
      and mark.id == pair.id
      and (other.x - pair.column.x).abs() <= x_reach
      and (other.y - pair.column.y).abs() <= y_reach
  }
}

// ## What a preparator can rely on

// If a piece is within the margin of a column, that column's square has a depth, and each cell that
// it lets her take off is more than the margin above the piece's highest cell there.
pub proof fn digging_by_the_map_is_safe(
  map: DigMap,
  site: Site,
  column: Column,
  other: Column,
  bone: Mark,
) {
  spec margin = site.settings.margin

  require map.is_right_for(site), site.mark(other) == bone
  require 0 <= column.x < site.grid.width, 0 <= column.y < site.grid.height
  require not site.is_all_air(column)
  require (other.x - column.x).abs() <= margin, (other.y - column.y).abs() <= margin

  claim map.rows.get(column.y / map.side) is some(entries)
    and entries.get(column.x / map.side) is some(:dig(depth, _))
    and every z in site.top(column)..site.top(column) + depth { z < bone.z - margin }

  row = column.y / map.side
  at = column.x / map.side
  prove site.has_row(row, map.rows[row])
  prove site.counts(Pair { column, z: bone.z, id: bone.id }, row, at)
}
