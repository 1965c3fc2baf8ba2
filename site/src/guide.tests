import math { pi }

test "a straight guide has the cells under it, and a margin adds those round it" {
  guide = straight(:white, xy(40, 20), xy(72, 20))
  expect guide.cells().size == 8 * 2
  expect guide.cells().has(Cell { column: 10, row: 4 })
  expect guide.cells().has(Cell { column: 17, row: 5 })
  expect guide.cells(margin: 8).size == 12 * 6
}

test "a curved guide has no gaps" {
  cells = curved(:white, xy(200, 200), 80, 0, pi / 2.0).cells()
  for degrees in 2..89 {
    expect cells.has(cell_at(xy(200, 200) + polar(F64(degrees).to_radians(), 80)))
  }

  for cell in cells {
    expect (cell.center() - xy(200, 200)).length().is_near(80, 4.5)
  }
}

expect cell_at(xy(-0.5, 7.9)) == Cell { column: -1, row: 1 }

expect straight(:red, xy(0, 4), xy(32, 4)).outline() == [xy(0, 0), xy(32, 0), xy(32, 8), xy(0, 8)]
