// One scan of one block: it picks out the bone, tells pieces from specks, and keeps count.
import ./block { Division, Step, bone_in, cells_of }
import ./dig_map { DigMap, MapSettings }
import ./grid { Grid }
import ./measurements { total_volume }
import ./regions { Region, Regions, Slice, not_continued }
import ./skyline { Skyline }
import ./surface { Surface }
import ./turns { Canceled }

// With this many of the largest slices, the sum of a region's coordinates still fits in an Int.
pub const max_slices = 500_000

pub const default_min_volume = 8

// A map has to remember a region's cells until it has this many, or ends.
pub const max_min_volume_with_map = 100

// A piece is a region that has ended with at least `min_volume` cells. A smaller one is a speck.
pub type Piece = Region

pub type Density = u16

// Both ends are part of the range.
pub data DensityRange { low: Density, high: Density } where low <= high

pub data Settings {
  grid: Grid,
  bone: DensityRange,
  min_volume: Int = default_min_volume,  // A region that ends with fewer cells is a speck.
  max_air: Density? = none,  // With none, the block's surface is the top of the first slice.
  map: MapSettings? = none,
} where if max_air is some(air) { air < bone.low } else { true }

pub data Count { regions: Int = 0, cells: Int = 0 }

// `bone_cells` is counted as the slices arrive, and the others as regions end.
pub data Totals {
  slices: Size = 0,
  bone_cells: Int = 0,
  pieces: Count = Count {},
  specks: Count = Count {},
}

pub type Scan {
  pub readonly settings: Settings,
  pub readonly totals: Totals,
  regions: Regions,
  surface: Surface,
  skyline: Skyline?,  // Only a scan with a map has one.
  // The server doesn't keep the rest. They're only for claims to speak of the whole scan so far.
  pub readonly slices: ProofOnly<List<List<Density>>> = proof_only([]),
  pub readonly division: ProofOnly<Division> = proof_only(Division {}),
  pub readonly reported: ProofOnly<List<Piece>> = proof_only([]),
}
  // The regions that have ended and those that are open are the right ones for all the slices.
  claim @division.is_right_for(cells_of(@slices, @settings))
  claim @division.ends_with(@regions)
  // No region stays open once a slice has passed it by.
  claim every region in @regions.open { region.z.high == @slices.size - 1 }
  // Each region that has ended was reported once, or else counted as a speck.
  claim sorts_out(@division.ended, @settings.min_volume, @reported, @totals)
  // `sorts_out` says nothing of the other two totals.
  claim @totals.slices == @slices.size
  claim @totals.bone_cells == cells_of(@slices, @settings).count(cell => cell.is_bone)
  // Every bone cell so far is in a reported piece, among the specks, or in an open region. This is
  // about the totals alone, so it doesn't depend on block.stet's terms being the right ones.
  claim @totals.bone_cells
    == @totals.pieces.cells + @totals.specks.cells + total_volume(@regions.open)
  // Depths are measured from the first cell in each column that isn't air.
  claim @surface.is_right_for(@slices, @settings.max_air)
  claim @regions.grid == @settings.grid and @surface.air_cells.size == @settings.grid.cell_count()

// `pieces` has just those that reach the last slice, but `totals` and `map` are the whole scan's.
pub data Finished { pieces: List<Piece>, totals: Totals, map: DigMap? }

pub data TooManySlices {}

// `pieces` are just the regions that are large enough, and the totals count them and the rest.
pub spec fn sorts_out(ended: [Region], min_volume: Int, pieces: [Piece], totals: Totals) -> Bool {
  specks = ended.filter(region => region.volume < min_volume)
  pieces == ended.filter(region => region.volume >= min_volume)
    and totals.pieces.regions == pieces.size
    and totals.pieces.cells == total_volume(pieces)
    and totals.specks.regions == specks.size
    and totals.specks.cells == total_volume(specks)
}

pub fn Scan.new(settings: Settings) -> Scan {
  claim result.settings == settings and result.slices.is_empty() and result.reported.is_empty()

  Scan {
    settings,
    totals: Totals {},
    regions: Regions.new(settings.grid),
    surface: Surface.new(settings.grid),
    skyline: settings.map.map(_ => Skyline.new(settings.grid, settings.min_volume)),
  }
}

// How many regions reach the latest slice. Some may yet turn out to be specks, or join each other.
pub fn Scan.open_count(self) -> Size { @regions.open.size }

// Adds the next slice down, and returns the pieces that ended just above it. If its task is
// canceled partway, the scan is lost, and is left empty.
pub fn Scan.add_slice(edit self, densities: [Density]) -> List<Piece>
    fails TooManySlices | Canceled {
  require densities.size == @settings.grid.cell_count()

  // Scan's claims don't say when a slice may fail, or what's left then.
  claim (fails TooManySlices(_)) == (old @totals.slices >= max_slices)
  claim if fails TooManySlices(_) { identical(self, old self) }
  claim if fails Canceled(_) { @slices.is_empty() }

  // These tie Scan's claims to what this call was given, and what it returns.
  claim @settings == old @settings
  claim if succeeds {
    @slices == old @slices + [densities] and @reported == old @reported + result
  }

  // The regions that end now are just those that this slice's bone doesn't continue. Scan's claims
  // don't say in what order they end.
  claim if succeeds {
    is_bone = bone_in(densities, @settings)
    @division.ended
      == old @division.ended + not_continued(old @regions.open, old @regions.labels, is_bone)
  }

  if @totals.slices >= max_slices { fail TooManySlices {} }
  z = u32(@totals.slices)
  @surface.add_slice(densities, @settings.max_air)
  prove every column, count in @surface.air_cells {
    count == surface.top_of(@slices + [densities], column, @settings.max_air)
  } by {
    surface.one_more_slice(@slices, densities, column, @settings.max_air)
  }

  bone = @settings.bone
  is_bone = densities.map(density => bone.low <= density <= bone.high)
  slice = Slice { z, is_bone, surface: @surface }
  ended = {
    left_behind = @regions.add_slice(slice)
    if edit @skyline is some(skyline) { skyline.add_slice(@regions, z, @totals.pieces.regions) }
    left_behind
  } catch canceled {
    // The slice is half added, and there's no copy to go back to. Scan's claims have to hold even
    // after a failure, and they do for an empty scan, which can't report half a region either.
    self = Scan.new(@settings)
    fail canceled
  }

  spec step = Step { before: old @regions, slice, after: @regions }
  proof block.adding_a_slice(@division, @slices, densities, @settings, step)
  proof block.open_regions_reach_the_slice(step)
  proof block.bone_in_one_more_slice(@slices, densities, @settings)
  @division = proof_only(@division.after(step))
  @slices = proof_only(@slices + [densities])

  @totals.slices += 1
  @totals.bone_cells += is_bone.count(is_so => is_so)
  pieces = discard_specks(ended, @settings.min_volume, edit @totals)
  @reported = proof_only(@reported + pieces)
  pieces
}

// Ends the regions that are still open, and draws any map.
pub fn Scan.finish(take self) -> Finished fails Canceled {
  // The scan has reported and counted just the regions of its division, which Scan's first claim
  // says are the right ones for the whole block.
  spec whole = old self
  claim if succeeds {
    sorts_out(
      whole.division.regions(),
      whole.settings.min_volume,
      whole.reported + result.pieces,
      result.totals,
    )
  }

  // The other two totals are as the last slice left them.
  claim if succeeds {
    result.totals.slices == whole.totals.slices
      and result.totals.bone_cells == whole.totals.bone_cells
  }

  // Every bone cell is counted exactly once, in a piece or among the specks. As in Scan's claim,
  // that doesn't depend on block.stet's terms.
  claim if succeeds {
    result.totals.pieces.cells + result.totals.specks.cells == result.totals.bone_cells
  }

  // A map is only drawn if it was asked for, and only that can be canceled.
  claim if whole.settings.map is none { succeeds and result.map is none }

  var totals = @totals
  pieces = discard_specks(@regions.finish(), @settings.min_volume, edit totals)
  (some(skyline), some(wanted)) = (take @skyline, @settings.map)
    else return Finished { pieces, totals, map: none }
  marks = skyline.finish(@totals.pieces.regions)
  Finished { pieces, totals, map: dig_map.draw(marks, @surface, @settings.grid, wanted) }
}

// Counts each region as a piece or a speck, and returns the pieces.
fn discard_specks(take ended: List<Region>, min_volume: Int, edit totals: Totals) -> List<Piece> {
  // These are the steps by which its callers keep `sorts_out`, and lose no cell.
  spec specks = (old ended).filter(region => region.volume < min_volume)
  claim result == (old ended).filter(region => region.volume >= min_volume)
  claim totals.pieces.regions == old totals.pieces.regions + result.size
  claim totals.pieces.cells == old totals.pieces.cells + total_volume(result)
  claim totals.specks.regions == old totals.specks.regions + specks.size
  claim totals.specks.cells == old totals.specks.cells + total_volume(specks)
  claim total_volume(result) + total_volume(specks) == total_volume(old ended)

  for region in ended {
    edit count = if region.volume >= min_volume { totals.pieces } else { totals.specks }
    count.regions += 1
    count.cells += region.volume
  }

  ended.retain(region => region.volume >= min_volume)
  ended
}
