// One scan of one block.
import ./grid { Grid }

pub type Density = u16

// Both ends are part of the range.
pub data DensityRange { low: Density, high: Density } where low <= high

pub data Settings { grid: Grid, bone: DensityRange }
