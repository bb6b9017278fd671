import ./dig_map { MapSettings }
import ./grid { Grid }
import ./scan { DensityRange }

const largest = Settings {
  grid: Grid { width: 4096, height: 4096 },
  bone: DensityRange { low: 8, high: 10 },
}

fn map_of(side: grid.Side?) -> MapSettings? { side.map(columns => MapSettings { side: columns }) }

// Each row has the least STET_MEMORY, in megabytes, at which the built server finished plain rock.
// They include the shapes that took the most for each cell, and the least.
test "a scan asks for what plain rock needs, and at most half as much again" {
  for (width, height, side, megabytes) in [
    (4096, 4096, none, 261),
    (4095, 3073, none, 195),
    (1500, 1500, none, 41),
    (4096, 4096, some(1), 985),
    (3333, 1777, some(1), 303),
    (512, 512, some(1), 17),
    (4095, 3073, some(64), 638),
  ] {
    settings = Settings { ..largest, grid: Grid { width, height }, map: map_of(side) }
    least = limit_that_holds(bytes_for_plain_rock(settings))
    needed = megabytes << 20
    expect needed <= least <= needed * 3 / 2
  }
}

test "README.md's table has the limits for plain rock, and just over those for the worst slices" {
  min_volume = each(1, 2, 8, 99, 100)
  cells = largest.grid.cell_count()
  for (side, plain, worst) in [(none, 20, 300), (some(1), 68, 360 + 16 * min_volume)] {
    settings = Settings { ..largest, min_volume, map: map_of(side) }
    expect limit_that_holds(bytes_for_plain_rock(settings)) == plain * cells
    expect (worst - 20) * cells
      < limit_that_holds(bytes_for_worst_slices(settings))
      <= worst * cells
  }
}
