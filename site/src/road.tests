import ./guide { straight }
import ./vector { xy }

// The guide is columns 0 and 1 of rows 0 and 1. Its margin reaches to column 3.
fn small_road() -> Road { Road([straight(:yellow, xy(0, 4), xy(8, 4))]) }

test "a guide cell scores once, by its top color" {
  var road = small_road()
  cell = Cell { column: 1, row: 0 }
  for _ in 0..3 { road.paint(cell, :yellow) }
  expect road.tally() == Tally { ordered: 4, covered: 1, stray: 0 }
  road.paint(cell, :white)
  expect road.tally() == Tally { ordered: 4, covered: 0, stray: 0 }
  road.paint(cell, :yellow)
  expect road.tally().covered == 1
}

test "guides that overlap share their cells, and the later one sets the color" {
  var road = Road([straight(:red, xy(0, 4), xy(8, 4)), straight(:blue, xy(4, 4), xy(12, 4))])
  road.paint(Cell { column: 1, row: 0 }, :blue)
  expect road.tally() == Tally { ordered: 6, covered: 1, stray: 0 }
}

type Column = Int where 0 <= it < 7

test "the counts match a recount from the list of strokes" (strokes: List<(Column, Color)>) {
  var road = small_road()
  for (column, color) in strokes { road.paint(Cell { column, row: 0 }, color) }

  tops = List.filled_by(7, column => strokes.last_where(it => it.0 == column).map(it => it.1))
  expect road.tally().covered == tops[..2].count(top => top == Color.yellow)
  expect road.tally().stray == tops[4..].count(top => top is not none)
  expect road.painted_count == tops.count(top => top is not none)
}
