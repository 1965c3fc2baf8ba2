import math { tau }
import ./vector { turn_between }

fn cells_of(rows: [Str]) -> Set<Cell> {
  var cells = Set<Cell>()
  for row, line in rows {
    for column, letter in line.bytes {
      if letter == '#' { cells.add(Cell { column, row }) }
    }
  }

  cells
}

test "a block of cells has one square outline" {
  expect outlines_of(cells_of(["###", "###"]))
    == [[xy(12, 0), xy(12, 4), xy(12, 8), xy(6, 8), xy(0, 8), xy(0, 4), xy(0, 0), xy(6, 0)]]
}

test "a staircase has straight slopes" {
  loops = outlines_of(cells_of(["##...", ".##..", "..##.", "...##"]))
  expect loops.size == 1
  for point in loops[0] {
    if 0.0 < point.y < 16.0 { expect [-2.0, 6.0].has(point.x - point.y) }
  }
}

expect outlines_of(cells_of(["#.", ".#"])).size == 1
expect outlines_of(cells_of(["#.#"])).size == 2
expect outlines_of(cells_of(["###", "#.#", "###"])).size == 2

// How many times the loops go clockwise round a place.
fn winding(loops: [List<Vector>], place: Vector) -> F64 {
  var turned = 0.0
  for points in loops {
    for at, point in points {
      next = points[(at + 1) % points.size]
      turned += turn_between((point - place).angle(), (next - place).angle())
    }
  }

  (turned / tau).round()
}

test "outlines hold the centers of just their own cells" (rows: [u8; 8]) {
  var cells = Set<Cell>()
  for row, bits in rows {
    for column in 0..8 {
      if (bits >> column) & 1 == 1 { cells.add(Cell { column: column - 4, row: row - 4 }) }
    }
  }

  loops = outlines_of(cells)
  for row in -5..5 {
    for column in -5..5 {
      cell = Cell { column, row }
      expect winding(loops, cell.center()) == F64(Int(cells.has(cell)))
    }
  }
}
