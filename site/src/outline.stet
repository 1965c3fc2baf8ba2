// Draws round a set of cells, so that they look like the shapes that they make up.
import ./guide { Cell, cell_size }
import ./vector { Vector, xy }

// One side of a cell, which is walked with the cell on the right. `way` is one cell long.
data Side { cell: Cell, way: (Int, Int) }

fn left_of(way: (Int, Int)) -> (Int, Int) { (way.1, -way.0) }

fn right_of(way: (Int, Int)) -> (Int, Int) { (-way.1, way.0) }

// A loop clockwise round each shape, and one the other way round each hole. Cells that touch at a
// corner are one shape.
pub fn outlines_of(cells: Set<Cell>) -> List<List<Vector>> {
  var loops = List<List<Vector>>(), walked = Set<Side>()
  for cell in cells {
    // Every loop has a side that's the top of a cell.
    first = Side { cell, way: (1, 0) }
    if cells.has(cell.toward((0, -1))) or walked.has(first) { continue }
    var corners = List<Vector>(), side = first
    while not walked.has(side) {
      walked.add(side)
      next = side.next(cells)
      if next.way != side.way { corners.push(side.end()) }
      side = next
    }

    loops.push(smoothed(corners))
  }

  loops
}

fn Side.next(self, cells: Set<Cell>) -> Side {
  ahead = @cell.toward(@way)
  aslant = ahead.toward(left_of(@way))
  if cells.has(aslant) { return Side { cell: aslant, way: left_of(@way) } }
  if cells.has(ahead) {
    Side { cell: ahead, way: @way }
  } else {
    Side { cell: @cell, way: right_of(@way) }
  }
}

fn Side.end(self) -> Vector {
  half = xy(F64(@way.0), F64(@way.1)) * (cell_size / 2.0)
  @cell.center() + half - half.across()
}

// A step of one cell becomes part of a slope, and other corners stay square. No cell's center
// changes sides.
fn smoothed(corners: [Vector]) -> List<Vector> {
  var points = List<Vector>()
  for at, corner in corners {
    (before, after) = (corners[(at - 1).floor_mod(corners.size)], corners[(at + 1) % corners.size])
    if min((corner - before).length(), (after - corner).length()) > cell_size {
      points.push(corner)
    }

    points.push((corner + after) / 2.0)
  }

  points
}
