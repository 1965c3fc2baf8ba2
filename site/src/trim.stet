// A made job's guides are a little narrower than its paint, so that a ride can be a little off.
import ./guide { Cell, Guide, Tracing, is_within, with_margin }
import ./paint { Color }
import ./road { Road, order_for }

// A cell has paint, and so do those directly above, below, left and right of it.
spec fn is_inner(road: Road, cell: Cell) -> Bool {
  every other: Cell {
    if (other.column - cell.column).abs() + (other.row - cell.row).abs() <= 1 {
      road.surface(other).top is not none
    }
  }
}

// A painted cell is ordered unless it's on the edge, or else if they all are.
pub spec fn survives_trimming(road: Road, cell: Cell) -> Bool {
  is_inner(road, cell) or every other: Cell { not is_inner(road, other) }
}

// The guides that order the paint on a road, less its edge.
pub fn guides_for(road: Road) -> List<Guide> {
  claim every cell: Cell, color: Color {
    (order_for(result, cell) == :guide(color))
      == (road.surface(cell).top == color and survives_trimming(road, cell))
  }

  // Whatever is trimmed, the same paint is never stray, and there's something left to score.
  claim every cell: Cell {
    road.surface(cell).top is none or order_for(result, cell) != :bare
  }

  claim if any cell: Cell { road.surface(cell).top is not none } {
    any cell: Cell { order_for(result, cell) is :guide(_) }
  }

  painted = road.painted()
  ordered = trimmed(road, painted)
  slivers = painted.difference(with_margin(ordered))
  guides = Color.all.map(color => guide_for(color, road, ordered, slivers))
  prove every cell: Cell, color: Color {
    (order_for(guides, cell) == :guide(color))
      == (road.surface(cell).top == color and ordered.has(cell))
  }

  // A painted cell is a sliver or near a guide cell, and either way it's in some guide's margin.
  prove every cell: Cell, color: Color {
    if guides[Int(color)].shape is :traced(tracing)
        and (is_within(2, tracing.cells, cell) or is_within(2, tracing.slivers, cell)) {
      order_for(guides, cell) != :bare
    }
  }

  prove every cell: Cell, other: Cell, color: Color {
    if ordered.has(other)
        and road.surface(other).top == color
        and (other.column - cell.column).abs() <= 2
        and (other.row - cell.row).abs() <= 2 {
      guides[Int(color)].shape is :traced(tracing) and is_within(2, tracing.cells, cell)
    }
  }

  guides
}

// The guide has those of the ordered cells, and of the slivers, that have its color on top.
fn guide_for(color: Color, road: Road, ordered: Set<Cell>, slivers: Set<Cell>) -> Guide {
  claim result.color == color
  claim result.shape is :traced(tracing) and every cell: Cell {
    tracing.cells.has(cell) == (road.surface(cell).top == color and ordered.has(cell))
      and tracing.slivers.has(cell) == (road.surface(cell).top == color and slivers.has(cell))
  }

  tracing = Tracing {
    cells: ordered.filter(cell => road.surface(cell).top == color),
    slivers: slivers.filter(cell => road.surface(cell).top == color),
  }

  Guide { color, shape: :traced(tracing) }
}

// Paint that's all edge is left whole, since a job with no guide cell could only score 0.
fn trimmed(road: Road, painted: Set<Cell>) -> Set<Cell> {
  proved require every cell: Cell { painted.has(cell) == (road.surface(cell).top is not none) }
  claim every cell: Cell {
    result.has(cell) == (road.surface(cell).top is not none and survives_trimming(road, cell))
  }

  inner = painted.filter(cell => {
    [(0, -1), (0, 1), (-1, 0), (1, 0)].all(way => painted.has(cell.toward(way)))
  })

  prove every cell: Cell { inner.has(cell) == is_inner(road, cell) }
  if inner.is_empty() { painted } else { inner }
}
