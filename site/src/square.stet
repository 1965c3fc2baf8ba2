// The size of the town square. Its top left corner is at 0, 0.
import ./vector { Vector, xy }

pub const width = 960.0
pub const height = 560.0

// The nearest place that's at least `gap` inside the curb.
pub fn keep_inside(point: Vector, gap: F64) -> Vector {
  xy(point.x.clamp(gap, width - gap), point.y.clamp(gap, height - gap))
}
