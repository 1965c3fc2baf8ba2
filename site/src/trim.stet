// A made job's guides are a little narrower than its paint, so that a ride can be a little off.
import ./guide { Cell, Guide, Tracing, with_margin }
import ./paint { Color }
import ./road { Road }

// The guides that order the paint on a road, less its edge.
pub fn guides_for(road: Road) -> List<Guide> {
  ordered = trimmed(road.painted())
  near = with_margin(ordered)
  Color.all.map(color => {
    topped = road.cells_topped(color)
    tracing = Tracing { cells: topped.intersection(ordered), slivers: topped.difference(near) }
    Guide { color, shape: :traced(tracing) }
  })
}

// Paint that's all edge is left whole, since a job with no guide cell could only score 0.
fn trimmed(painted: Set<Cell>) -> Set<Cell> {
  inner = painted.filter(cell => {
    [(0, -1), (0, 1), (-1, 0), (1, 0)].all(way => painted.has(cell.toward(way)))
  })

  if inner.is_empty() { painted } else { inner }
}
