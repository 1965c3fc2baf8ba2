// The road remembers the top color of each cell, and keeps the counts that the score comes from.
import ./guide { Cell, Guide }
import ./paint { Color }
import ./score { Tally }

// What the town wants in a cell. Paint in the margin round a guide neither earns nor costs.
pub type Order = guide(Color) | margin | bare

pub data Surface { order: Order, top: Color? = none }

pub fn Surface.is_guide(self) -> Bool { @order is :guide(_) }

pub fn Surface.is_painted(self) -> Bool { @top is not none }

pub fn Surface.is_covered(self) -> Bool { @top is some(color) and @order == :guide(color) }

pub fn Surface.is_stray(self) -> Bool { @order == :bare and @top is not none }

pub type Road {
  // A cell that isn't here is bare, and has no paint.
  pub readonly cells: Map<Cell, Surface>,
  ordered: Int,
  covered: Int,
  stray: Int,
  // How many cells have paint. The workshop shows this at every move, so it isn't counted afresh.
  pub readonly painted_count: Int,
}
  // However often a cell is painted, it's counted once, by its top color.
  claim @ordered == @cells.values().count(it => it.is_guide())
  claim @covered == @cells.values().count(it => it.is_covered())
  claim @stray == @cells.values().count(it => it.is_stray())
  claim @painted_count == @cells.values().count(it => it.top is not none)

// Where guides overlap, the later one sets the color.
spec fn ordered_color(guides: [Guide], cell: Cell) -> Color? {
  last = guides.last() else return none
  if last.cells().has(cell) { last.color } else { ordered_color(guides[..guides.size - 1], cell) }
}

// The margin is two cells wide.
spec fn is_near(guides: [Guide], cell: Cell) -> Bool {
  last = guides.last() else return false
  is_near_last = match last.shape {
    :band(band) => band.cells(8).has(cell)
    :traced(tracing) => tracing.is_near(cell)
  }

  is_near_last or is_near(guides[..guides.size - 1], cell)
}

pub spec fn order_for(guides: [Guide], cell: Cell) -> Order {
  if ordered_color(guides, cell) is some(color) { return :guide(color) }
  if is_near(guides, cell) { :margin } else { :bare }
}

pub fn Road.new(guides: [Guide]) -> Road {
  claim every _, surface in result.cells { surface.top is none }
  claim every cell: Cell { result.surface(cell).order == order_for(guides, cell) }

  var cells = Map<Cell, Surface>()
  for done, guide in guides {
    invariant every _, surface in cells { surface == Surface { order: :margin } }
    invariant every cell: Cell { cells.has(cell) == is_near(guides[..done], cell) }

    near = guide.cells_with_margin()
    for cell in near {
      invariant every other: Cell {
        cells.has(other)
          == (is_near(guides[..done], other) or (near.has(other) and not _rest.has(other)))
      }

      cells[cell] = Surface { order: :margin }
    }

    prove every cell: Cell {
      is_near(guides[..done + 1], cell) == (near.has(cell) or is_near(guides[..done], cell))
    }
  }

  spec margins = cells
  for done, guide in guides {
    invariant every cell: Cell {
      cells.get(cell)
        == if ordered_color(guides[..done], cell) is some(color) {
          some(Surface { order: :guide(color) })
        } else {
          margins.get(cell)
        }
    }

    spec before = cells
    guide_cells = guide.cells()
    for cell in guide_cells {
      invariant every other: Cell {
        cells.get(other)
          == if guide_cells.has(other) and not _rest.has(other) {
            some(Surface { order: :guide(guide.color) })
          } else {
            before.get(other)
          }
      }

      cells[cell] = Surface { order: :guide(guide.color) }
    }

    prove every cell: Cell {
      ordered_color(guides[..done + 1], cell)
        == if guide_cells.has(cell) {
          some(guide.color)
        } else {
          ordered_color(guides[..done], cell)
        }
    }
  }

  ordered = cells.values().count(it => it.is_guide())
  Road { cells, ordered, covered: 0, stray: 0, painted_count: 0 }
}

pub fn Road.surface(self, cell: Cell) -> Surface { @cells.get(cell) else Surface { order: :bare } }

pub fn Road.paint(edit self, cell: Cell, color: Color) {
  claim @surface(cell) == Surface { order: (old self).surface(cell).order, top: color }
  claim every other: Cell {
    other == cell or @surface(other) == (old self).surface(other)
  }

  // Going over a cell in the color that it has earns nothing and costs nothing.
  claim if (old self).surface(cell).top == color {
    @covered == old @covered and @stray == old @stray
  }

  // A guide cell's point is won by its own color, and lost again to any other.
  claim if (old self).surface(cell).order is :guide(wanted) {
    spec had = if (old self).surface(cell).top == wanted { 1 } else { 0 }
    @covered == old @covered - had + (if color == wanted { 1 } else { 0 }) and @stray == old @stray
  }

  // Any other cell is one stray from its first paint on, unless it's in a guide's margin.
  claim if (old self).surface(cell).order is :bare | :margin {
    spec is_new = (old self).surface(cell) == Surface { order: :bare, top: none }
    @stray == old @stray + (if is_new { 1 } else { 0 }) and @covered == old @covered
  }

  before = @surface(cell)
  after = Surface { ..before, top: color }
  @covered += Int(after.is_covered()) - Int(before.is_covered())
  @stray += Int(after.is_stray()) - Int(before.is_stray())
  @painted_count += Int(not before.is_painted())
  @cells[cell] = after
}

// The cells that have paint, of any color.
pub fn Road.painted(self) -> Set<Cell> {
  claim every cell: Cell { result.has(cell) == (@surface(cell).top is not none) }

  var found = Set<Cell>()
  for cell, surface in @cells {
    if surface.is_painted() { found.add(cell) }
  }

  found
}

pub fn Road.tally(self) -> Tally {
  claim result.ordered == @cells.values().count(it => it.order is :guide(_))
  claim result.covered == @cells.values().count(it => it.is_covered())
  claim result.stray == @cells.values().count(it => it.is_stray())

  Tally { ordered: @ordered, covered: @covered, stray: @stray }
}
