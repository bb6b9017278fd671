import ./dig_map { MapSettings }
import ./grid { Grid }
import ./scan { DensityRange }

// Each row has the least STET_MEMORY, in megabytes, at which the built server finished plain rock.
// They include the shapes that took the most for each cell, and the least.
test "a scan asks for what plain rock needs, and at most half as much again" {
  for (width, height, side, megabytes) in [
    (4096, 4096, none, 261),
    (4095, 3073, none, 195),
    (1500, 1500, none, 41),
    (4096, 4096, some(1), 985),
    (3333, 1777, some(1), 303),
    (512, 512, some(1), 17),
    (4095, 3073, some(64), 638),
  ] {
    least = least_limit(Settings {
      grid: Grid { width, height },
      bone: DensityRange { low: 8, high: 10 },
      map: side.map(columns => MapSettings { side: columns }),
    })

    needed = megabytes << 20
    expect needed <= least <= needed * 3 / 2
  }
}
