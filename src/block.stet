// What it means to find the right regions in a whole block. It's all for claims, and none of it
// runs.
part proofs/block

import ./grid { Grid, are_neighbors }
import ./measurements { Measurements, is_made_of, parts_of }
import ./regions {
  Label, Region, Regions, Selection, Slice, is_continued, is_label, not_continued, runs_into,
}
import ./scan { Density, Settings }
import ./surface

// ## A block's cells

pub spec data Cell { x: Int, y: Int, z: Int, depth: Int, is_bone: Bool }

spec fn is_bone(density: Density, settings: Settings) -> Bool {
  settings.bone.low <= density <= settings.bone.high
}

// Which of a slice's cells are bone.
pub spec fn bone_in(densities: [Density], settings: Settings) -> [Bool] {
  densities.map(density => is_bone(density, settings))
}

// All of a block's cells, in the order that they were sent.
pub spec fn cells_of(slices: [List<Density>], settings: Settings) -> [Cell] {
  if slices.is_empty() { return [] }
  cells_of(slices[..slices.size - 1], settings) + cells_of_last(slices, settings)
}

spec fn cells_of_last(slices: [List<Density>], settings: Settings) -> [Cell] {
  z = slices.size - 1
  densities = slices.last() else []
  range_list(0, settings.grid.width * settings.grid.height).map(at => Cell {
    x: at % settings.grid.width,
    y: at / settings.grid.width,
    z,
    depth: z - surface.top_of(slices, at, settings.max_air),
    is_bone: densities.get(at) is some(density) and is_bone(density, settings),
  })
}

spec fn share_a_face(a: Cell, b: Cell) -> Bool {
  opaque
  (a.x - b.x).abs() + (a.y - b.y).abs() + (a.z - b.z).abs() == 1
}

spec fn touch(a: Cell, b: Cell) -> Bool { a.is_bone and b.is_bone and share_a_face(a, b) }

// ## Its regions

// A block's bone, divided into regions. Each cell's owner is the position of its region in
// `regions()`, or else `no_region`.
pub spec data Division { owners: List<Int> = [], ended: List<Region> = [], open: List<Region> = [] }

const no_region = -1

pub spec fn Division.regions(self) -> [Region] { @ended + @open }

pub spec fn Division.is_right_for(self, cells: [Cell]) -> Bool {
  opaque
  @owns_just_the_bone(cells)
    and @joins_what_touches(cells)
    and @spans_no_gap(cells)
    and @measures_its_cells(cells)
}

// Each bone cell is in one region, and no other cell is in any.
spec fn Division.owns_just_the_bone(self, cells: [Cell]) -> Bool {
  @owners.size == cells.size and every at, owner in @owners {
    if cells[at].is_bone { 0 <= owner < @regions().size } else { owner == no_region }
  }
}

spec fn Division.joins_what_touches(self, cells: [Cell]) -> Bool {
  @owners.size == cells.size and every a in 0..cells.size {
    every b in 0..a {
      if touch(cells[a], cells[b]) { @owners[a] == @owners[b] }
    }
  }
}

// However the cells are cut in two, if no bone touches across the cut, no region lies across it.
spec fn Division.spans_no_gap(self, cells: [Cell]) -> Bool {
  every cut: Cut {
    if cut.misses_the_bone(cells) { cut.splits_no_region(@owners) }
  }
}

// The positions of the cells that are on one side.
spec data Cut { side: SpecSet<Int> }

spec fn Cut.misses_the_bone(self, cells: [Cell]) -> Bool {
  every a in 0..cells.size {
    every b in 0..a {
      if touch(cells[a], cells[b]) { @side.has(a) == @side.has(b) }
    }
  }
}

spec fn Cut.splits_no_region(self, owners: [Int]) -> Bool {
  every a in 0..owners.size {
    every b in 0..a {
      if owners[a] == owners[b] and owners[a] != no_region { @side.has(a) == @side.has(b) }
    }
  }
}

// Each region has just the measurements of its cells, and so has at least one.
spec fn Division.measures_its_cells(self, cells: [Cell]) -> Bool {
  every owner, region in @regions() {
    is_made_of(region, parts_of(owner, @owners, measures(cells)))
  }
}

spec fn measures(cells: [Cell]) -> [Measurements] { cells.map(cell => cell.measure()) }

// A spec needs a value for every input. `bone_fits_its_measure` shows that bone takes no default.
spec fn Cell.measure(self) -> Measurements {
  Measurements.of_cell(
    u32.of(@x) else 0,
    u32.of(@y) else 0,
    u32.of(@z) else 0,
    u32.of(@depth) else 0,
  )
}

// The bone in the latest slice belongs to the open regions, just as its labels say.
pub spec fn Division.ends_with(self, regions: Regions) -> Bool {
  opaque
  start = @owners.size - regions.labels.size
  @open == regions.open and every at, label in regions.labels {
    (@owners.get(start + at) else no_region) == owner_of(label, @ended.size)
  }
}

spec fn owner_of(label: Label?, ended_count: Int) -> Int {
  if label is some(number) { ended_count + number } else { no_region }
}

// ## What a preparator can rely on

// She can dig a region's `depth` straight down from the surface, anywhere, and not reach its bone.
pub proof fn digging_to_its_depth_is_safe(
  division: Division,
  slices: [List<Density>],
  settings: Settings,
  at: Int,
) {
  spec cells = cells_of(slices, settings)

  require division.is_right_for(cells), 0 <= at < cells.size, cells[at].is_bone

  spec bone = cells[at]
  spec column = bone.y * settings.grid.width + bone.x
  claim division.regions().get(division.owners[at]) is some(region) and any z in 0..slices.size {
    not surface.is_air(slices, z, column, settings.max_air) and z + region.depth <= bone.z
  }

  bone_is_below_the_surface(slices, settings)
  measurements.no_part_is_shallower(
    division.regions()[division.owners[at]],
    division.owners,
    measures(cells),
    at,
  )
}

pub proof fn bone_fits_its_measure(slices: [List<Density>], settings: Settings) {
  require slices.size <= scan.max_slices
  claim every cell in cells_of(slices, settings) {
    Measurements { x, y, z, depth, .. } = cell.measure()
    not cell.is_bone
      or (x.low == cell.x and y.low == cell.y and z.low == cell.z and depth == cell.depth)
  }
}
