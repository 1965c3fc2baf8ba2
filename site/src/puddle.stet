import math { tau }
import ./paint { Color, Ground }
import ./vector { Vector, polar, xy }

// An oval of paint or water, with a slightly wavy shore. It never runs out.
pub data Puddle { center: Vector, half_size: Vector, paint: Color? }

pub const water_css: Literal = "#3d5a70"

// The shore strays from the oval by no more than this part of its size.
const waviness = 0.07

pub fn spill(color: Color, center: Vector, width: F64, height: F64) -> Puddle {
  Puddle { center, half_size: xy(width, height) / 2.0, paint: color }
}

pub fn water(center: Vector, width: F64, height: F64) -> Puddle {
  Puddle { center, half_size: xy(width, height) / 2.0, paint: none }
}

// How far the shore is in one direction, where the oval is at 1. The puddle's place seeds its
// waves, so that no two look alike.
fn Puddle.reach(self, angle: F64) -> F64 {
  seed = @center.x * 0.7 + @center.y * 1.3
  1.0 + waviness * (0.6 * (3.0 * angle + seed).sin() + 0.4 * (5.0 * angle - seed).sin())
}

pub fn Puddle.covers(self, point: Vector) -> Bool {
  offset = xy((point.x - @center.x) / @half_size.x, (point.y - @center.y) / @half_size.y)
  distance = offset.length()
  distance <= 1.0 + waviness and distance <= @reach(offset.angle())
}

// If this is false, no place is in both.
pub fn Puddle.may_overlap(self, other: Puddle) -> Bool {
  radii = max(@half_size.x, @half_size.y) + max(other.half_size.x, other.half_size.y)
  (@center - other.center).length() <= radii * (1.0 + waviness)
}

// Points along the shore, for drawing it just where `covers` has it.
pub fn Puddle.shore(self) -> List<Vector> {
  count = 60
  List.filled_by(count, i => {
    angle = tau * F64(i) / F64(count)
    edge = polar(angle, @reach(angle))
    @center + xy(edge.x * @half_size.x, edge.y * @half_size.y)
  })
}

// Where puddles overlap, the last is on top, as it is when they're drawn in order.
pub fn ground_at(puddles: [Puddle], point: Vector) -> Ground {
  claim (result == :dry) == every puddle in puddles { not puddle.covers(point) }
  claim if result == :water {
    any puddle in puddles { puddle.covers(point) and puddle.paint is none }
  }

  claim if result is :spill(color) {
    any puddle in puddles { puddle.covers(point) and puddle.paint == color }
  }

  // A puddle that no later one hides is the one that a tire meets.
  claim every at, puddle in puddles {
    if puddle.covers(point)
        and every later in at + 1..puddles.size { not puddles[later].covers(point) } {
      if puddle.paint is some(color) { result == :spill(color) } else { result == :water }
    }
  }

  puddle = puddles.last_where(it => it.covers(point)) else return :dry
  if puddle.paint is some(color) { :spill(color) } else { :water }
}

test "the shore that's drawn is the edge of the paint" {
  puddle = spill(:red, xy(100, 50), 40, 20)
  for point in puddle.shore() {
    outward = (point - puddle.center) * 0.01
    expect ground_at([puddle], point - outward) == :spill(:red)
    expect ground_at([puddle], point + outward) == :dry
  }
}

test "where puddles overlap, a tire meets the last" {
  (large, small) = (spill(:white, xy(160, 280), 80, 80), water(xy(160, 280), 40, 40))
  expect ground_at([large, small], xy(160, 280)) == :water
  expect ground_at([large, small], xy(190, 280)) == :spill(:white)
  expect ground_at([small, large], xy(160, 280)) == :spill(:white)
}
