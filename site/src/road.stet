// The road remembers the top color of each cell, and keeps the counts that the score comes from.
import ./guide { Cell, Guide, leeway }
import ./paint { Color }
import ./score { Tally }

// What the town wants in a cell. Paint in the margin round a guide neither earns nor costs.
pub type Order = guide(Color) | margin | bare

pub data Surface { order: Order, top: Color? = none }

pub fn Surface.is_guide(self) -> Bool { @order is :guide(_) }

pub fn Surface.is_covered(self) -> Bool { @top is some(color) and @order == :guide(color) }

pub fn Surface.is_stray(self) -> Bool { @order == :bare and @top is not none }

pub type Road {
  // A cell that isn't here is bare, and has no paint.
  pub readonly cells: Map<Cell, Surface>,
  ordered: Int,
  covered: Int,
  stray: Int,
}
  // However often a cell is painted, it's counted once, by its top color.
  claim @ordered == @cells.values().count(it => it.is_guide())
  claim @covered == @cells.values().count(it => it.is_covered())
  claim @stray == @cells.values().count(it => it.is_stray())

pub fn Road.new(guides: [Guide]) -> Road {
  claim every _, surface in result.cells { surface.top is none }

  var cells = Map<Cell, Surface>()
  for guide in guides {
    for cell in guide.cells(margin: leeway) { cells[cell] = Surface { order: :margin } }
  }

  for guide in guides {
    for cell in guide.cells() { cells[cell] = Surface { order: :guide(guide.color) } }
  }

  ordered = cells.values().count(it => it.is_guide())
  Road { cells, ordered, covered: 0, stray: 0 }
}

pub fn Road.surface(self, cell: Cell) -> Surface { @cells.get(cell) else Surface { order: :bare } }

pub fn Road.paint(edit self, cell: Cell, color: Color) {
  claim @surface(cell) == Surface { order: (old self).surface(cell).order, top: color }
  claim every other: Cell {
    other == cell or @surface(other) == (old self).surface(other)
  }

  // Going over a cell in the color that it has earns nothing and costs nothing.
  claim if (old self).surface(cell).top == color {
    @covered == old @covered and @stray == old @stray
  }

  // A guide cell's point is won by its own color, and lost again to any other.
  claim if (old self).surface(cell).order is :guide(wanted) {
    spec had = if (old self).surface(cell).top == wanted { 1 } else { 0 }
    @covered == old @covered - had + (if color == wanted { 1 } else { 0 }) and @stray == old @stray
  }

  // Any other cell is one stray from its first paint on, unless it's in a guide's margin.
  claim if (old self).surface(cell).order is :bare | :margin {
    spec is_new = (old self).surface(cell) == Surface { order: :bare, top: none }
    @stray == old @stray + (if is_new { 1 } else { 0 }) and @covered == old @covered
  }

  before = @surface(cell)
  after = Surface { ..before, top: color }
  @covered += Int(after.is_covered()) - Int(before.is_covered())
  @stray += Int(after.is_stray()) - Int(before.is_stray())
  @cells[cell] = after
}

pub fn Road.tally(self) -> Tally {
  claim result.ordered == @cells.values().count(it => it.order is :guide(_))
  claim result.covered == @cells.values().count(it => it.is_covered())
  claim result.stray == @cells.values().count(it => it.is_stray())

  Tally { ordered: @ordered, covered: @covered, stray: @stray }
}
