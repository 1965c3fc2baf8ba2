// The markings that the town orders, and the grid of cells that they're scored on.
import ./outline { outlines_of }
import ./paint { Color }
import ./vector { Vector, polar, xy }

pub const cell_size = 4.0
pub const guide_width = 8.0

// Paint within this distance of a guide isn't held against the rider.
const leeway = 8.0

pub data Cell { column: Int, row: Int }

pub fn cell_at(point: Vector) -> Cell { Cell { column: index_at(point.x), row: index_at(point.y) } }

fn index_at(distance: F64) -> Int {
  (distance / cell_size).floor().to_int() else panic("a place is far off the square")
}

pub fn Cell.center(self) -> Vector { xy(F64(@column) + 0.5, F64(@row) + 0.5) * cell_size }

pub fn Cell.toward(self, way: (Int, Int)) -> Cell {
  Cell { column: @column + way.0, row: @row + way.1 }
}

// The town's guides are bands, and a player's are cells that a ride painted.
pub data Guide { color: Color, shape: Shape }
pub type Shape = band(Band) | traced(Tracing)

// Slivers are paint that was too thin to order. They aren't in the guide, but have its margin.
pub data Tracing { cells: Set<Cell>, slivers: Set<Cell> = Set() }

pub spec fn Tracing.is_near(self, cell: Cell) -> Bool {
  is_within(2, @cells, cell) or is_within(2, @slivers, cell)
}

// One dash or bar: a band with square ends, which follows a line through some points.
pub data Band { spine: List<Vector>, width: F64 = guide_width }

pub fn straight(color: Color, from: Vector, to: Vector, width: F64 = guide_width) -> Guide {
  Guide { color, shape: :band(Band { spine: [from, to], width }) }
}

pub fn curved(color: Color, center: Vector, radius: F64, from: F64, to: F64) -> Guide {
  pieces = 8
  spine = List.filled_by(pieces + 1, i => {
    center + polar(from + (to - from) * F64(i) / F64(pieces), radius)
  })

  Guide { color, shape: :band(Band { spine }) }
}

// The cells that the guide orders.
pub fn Guide.cells(self) -> Set<Cell> {
  claim if @shape is :traced(tracing) { identical(result, tracing.cells) }

  match @shape {
    :band(band) => band.cells(0)
    :traced(tracing) => tracing.cells
  }
}

// The cells where paint isn't stray, which are the guide's own and those of its margin.
pub fn Guide.cells_with_margin(self) -> Set<Cell> {
  claim if @shape is :band(band) { identical(result, band.cells(8)) }
  claim if @shape is :traced(tracing) {
    every cell: Cell { result.has(cell) == tracing.is_near(cell) }
  }

  match @shape {
    :band(band) => band.cells(leeway)
    :traced(tracing) => with_margin(tracing.cells.union(tracing.slivers))
  }
}

// Diagonals count as one.
pub spec fn is_within(reach: Int, cells: Set<Cell>, cell: Cell) -> Bool {
  any other: Cell {
    cells.has(other)
      and (other.column - cell.column).abs() <= reach
      and (other.row - cell.row).abs() <= reach
  }
}

// Some cells, and the margin round them. Growing them across and then down takes in the diagonals.
pub fn with_margin(cells: Set<Cell>) -> Set<Cell> {
  claim every cell: Cell { result.has(cell) == is_within(2, cells, cell) }

  reach = index_at(leeway)
  var wider = Set<Cell>(), taller = Set<Cell>()
  for cell in cells {
    invariant every near: Cell {
      wider.has(near) == any from: Cell {
        cells.has(from)
          and not _rest.has(from)
          and from.row == near.row
          and (from.column - near.column).abs() <= reach
      }
    }

    spec before = wider
    for shift in -reach..=reach {
      invariant every near: Cell {
        wider.has(near)
          == (before.has(near)
            or (near.row == cell.row and -reach <= near.column - cell.column < shift))
      }

      wider.add(cell.toward((shift, 0)))
    }
  }

  for cell in wider {
    invariant every near: Cell {
      taller.has(near) == any from: Cell {
        wider.has(from)
          and not _rest.has(from)
          and from.column == near.column
          and (from.row - near.row).abs() <= reach
      }
    }

    spec before = taller
    for shift in -reach..=reach {
      invariant every near: Cell {
        taller.has(near)
          == (before.has(near)
            or (near.column == cell.column and -reach <= near.row - cell.row < shift))
      }

      taller.add(cell.toward((0, shift)))
    }
  }

  // The way from one cell to another turns at the corner between them.
  prove every from: Cell, near: Cell {
    if cells.has(from)
        and (from.column - near.column).abs() <= reach
        and (from.row - near.row).abs() <= reach {
      wider.has(Cell { column: near.column, row: from.row }) and taller.has(near)
    }
  }

  taller
}

// The cells whose centers are in the band, once it's grown by a margin on every side.
pub fn Band.cells(self, margin: F64) -> Set<Cell> {
  var cells = Set<Cell>()
  for i in 1..@spine.size {
    // Pieces overlap a little where they join, so that a bend leaves no gap between them.
    before = if i == 1 { margin } else { 1.0 }
    after = if i == @spine.size - 1 { margin } else { 1.0 }
    along = (@spine[i] - @spine[i - 1]).unit()
    (from, to) = (@spine[i - 1] - along * before, @spine[i] + along * after)
    for cell in cells_beside(from, to, @width / 2.0 + margin) { cells.add(cell) }
  }

  cells
}

fn cells_beside(from: Vector, to: Vector, reach: F64) -> List<Cell> {
  first = cell_at(xy(min(from.x, to.x) - reach, min(from.y, to.y) - reach))
  last = cell_at(xy(max(from.x, to.x) + reach, max(from.y, to.y) + reach))
  along = (to - from).unit()
  var cells = List<Cell>()
  for row in first.row..=last.row {
    for column in first.column..=last.column {
      offset = Cell { column, row }.center() - from
      is_between = 0.0 <= offset.dot(along) < (to - from).length()
      if is_between and -reach <= offset.dot(along.across()) < reach {
        cells.push(Cell { column, row })
      }
    }
  }

  cells
}

pub fn Guide.outlines(self) -> List<List<Vector>> {
  match @shape {
    :band(band) => [band.outline()]
    :traced(tracing) => outlines_of(tracing.cells)
  }
}

// The corners of the band, up its left side and back down its right.
fn Band.outline(self) -> List<Vector> {
  var left = List<Vector>(), right = List<Vector>()
  for i, point in @spine {
    along = @spine[min(i + 1, @spine.size - 1)] - @spine[max(i - 1, 0)]
    side = along.unit().across() * (@width / 2.0)
    left.push(point - side)
    right.push(point + side)
  }

  left + right.reversed()
}
