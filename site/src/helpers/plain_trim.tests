// This follows README.md, and shares no code with trim.stet, so that one slip can't change both.
import ../guide { Cell }
import ../paint { Color }
import ../road { Order }

// A plain model of the orders, given the top color of each painted cell. It leaves out bare cells.
pub fn model_orders(tops: Map<Cell, Color>) -> Map<Cell, Order> {
  var ordered = tops.filter((cell, _) => {
    (column, row) = (cell.column, cell.row)
    tops.has(Cell { column, row: row - 1 })
      and tops.has(Cell { column, row: row + 1 })
      and tops.has(Cell { column: column - 1, row })
      and tops.has(Cell { column: column + 1, row })
  })

  if ordered.is_empty() { ordered = tops }
  var orders = Map<Cell, Order>()
  for cell, _ in tops {
    round = List.filled_by(25, i => cell.toward((i % 5 - 2, i / 5 - 2)))
    is_sliver = not round.any(other => ordered.has(other))
    if ordered.has(cell) or is_sliver {
      for other in round { orders[other] = :margin }
    }
  }

  for cell, color in ordered { orders[cell] = :guide(color) }
  orders
}
