import math { pi }

test "a straight guide has the cells under it, and a margin adds those round it" {
  guide = straight(:white, xy(40, 20), xy(72, 20))
  expect guide.cells().size == 8 * 2
  expect guide.cells().has(Cell { column: 10, row: 4 })
  expect guide.cells().has(Cell { column: 17, row: 5 })
  expect guide.cells_with_margin().size == 12 * 6
}

test "a curved guide has no gaps" {
  cells = curved(:white, xy(200, 200), 80, 0, pi / 2.0).cells()
  for degrees in 2..89 {
    expect cells.has(cell_at(xy(200, 200) + polar(F64(degrees).to_radians(), 80)))
  }

  for cell in cells {
    expect (cell.center() - xy(200, 200)).length().is_near(80, 4.5)
  }
}

expect cell_at(xy(-0.5, 7.9)) == Cell { column: -1, row: 1 }

expect straight(:red, xy(0, 4), xy(32, 4)).outlines()
  == [[xy(0, 0), xy(32, 0), xy(32, 8), xy(0, 8)]]

// This tries each cell in a wide square round the guide, and skips those that are just on its edge.
test "at any slant, a guide has the cells whose centers are in its band" (x: u8, y: u8, turn: u8) {
  margin = each(0.0, 8.0)
  (from, angle) = (xy(F64(x), F64(y)) * 1.1, F64(turn) / 40.0)
  guide = straight(:white, from, from + polar(angle, 30))
  cells = if margin == 0.0 { guide.cells() } else { guide.cells_with_margin() }
  start = cell_at(from)
  for row in start.row - 14..=start.row + 14 {
    for column in start.column - 14..=start.column + 14 {
      (dx, dy) = (4.0 * F64(column) + 2.0 - from.x, 4.0 * F64(row) + 2.0 - from.y)
      (ahead, aside) = (dx * angle.cos() + dy * angle.sin(), dy * angle.cos() - dx * angle.sin())
      outside = max((ahead - 15.0).abs() - 15.0, aside.abs() - 4.0) - margin
      if outside.abs() > 1e-6 { expect cells.has(Cell { column, row }) == (outside < 0.0) }
    }
  }
}

type Near = Int where -6 <= it <= 6

test "a traced guide's margin is two cells, diagonals included" (places: List<(Near, Near)>) {
  cells = Set.of(places.map(((column, row)) => Cell { column, row }))
  guide = Guide { color: :red, shape: :traced(Tracing { cells }) }
  near = guide.cells_with_margin()
  expect guide.cells() == cells
  for row in -10..=10 {
    for column in -10..=10 {
      is_near = places.any(place => max((place.0 - column).abs(), (place.1 - row).abs()) <= 2)
      expect near.has(Cell { column, row }) == is_near
    }
  }
}

test "a sliver has a margin, but isn't one of its guide's cells, and isn't outlined" {
  cells = Set.of([Cell { column: 0, row: 0 }])
  slivers = Set.of([Cell { column: 10, row: 0 }])
  guide = Guide { color: :red, shape: :traced(Tracing { cells, slivers }) }
  expect guide.cells() == cells and guide.outlines() == outlines_of(cells)
  expect guide.cells_with_margin().size == 2 * 5 * 5
  expect guide.cells_with_margin().has(Cell { column: 12, row: -2 })
}
