import tasks

test "a mark spreads just as far as the margin, wherever it is in its line" {
  size = each(1, 2, 7, 210)
  mark = Mark { z: 5, id: 1 }
  for margin in 0..=max_margin {
    for place in 0..size {
      var line = List<Mark?>.filled(size, none)
      line[place] = mark
      for at, found in spread(line, margin) {
        expect (found == mark) == ((at - place).abs() <= margin)
      }
    }
  }
}

// The map of a block that's one row thick and ten slices deep. A column with no top is all air.
fn row_of(marks: [Mark?], tops: [Int?], side: Side, margin: Margin) -> List<Entry> {
  grid = Grid { width: marks.size, height: 1 }
  var surface = Surface.new(grid)
  for z in 0..10 {
    surface.add_slice(tops.map(top => u16(if z < (top else 10) { 0 } else { 1 })), max_air: 0)
  }

  draw(marks, surface, grid, MapSettings { side, margin }).rows[0]
}

test "each column is measured from its own surface, and one of air isn't measured" {
  expect row_of([none, Mark { z: 8, id: 1 }, none, none], [none, 2, 5, 0], side: 1, margin: 1)
    == [:no_surface, :dig(5, 1), :dig(2, 1), :clear]
}

test "the lowest id wins a tie, and a smaller square takes the last columns" {
  marks: List<Mark?> = [Mark { z: 4, id: 2 }, Mark { z: 7, id: 1 }, none]
  expect row_of(marks, [0, 3, 0], side: 2, margin: 0) == [:dig(4, 1), :clear]
}

test "the piece is chosen before a negative allowance becomes 0" {
  expect row_of([Mark { z: 2, id: 1 }, Mark { z: 0, id: 2 }], [0, 0], side: 2, margin: 3)
    == [:dig(0, 2)]
}

test "a canceled task doesn't draw a map" {
  var has_finished = false
  _ = tasks.within(1s, () => {
    _ = tasks.sleep(2s)
    _ = row_of([none], [0], side: 1, margin: 0) catch _ { return }
    has_finished = true
  })

  expect not has_finished
}
