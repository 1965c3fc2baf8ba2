// The puddles that a player lays out in the workshop.
import json { Json }
import ./paint { Color }
import ./puddle { Puddle }
import ./square
import ./vector { Vector, xy }

pub const most_puddles = 12

// Centers snap to multiples of this.
pub const snap = 8

pub table Breadth | across: Int {
  small           | 40
  medium          | 80
  large           | 160
}

// With no paint, it's water. Its center is at least a radius from the curb.
pub data RoundPuddle { paint: Color?, breadth: Breadth, x: Int, y: Int }
  where is_allowed(x, breadth, 960) and is_allowed(y, breadth, 560)

expect (square.width, square.height) == (960.0, 560.0)

fn is_allowed(center: Int, breadth: Breadth, side: Int) -> Bool {
  center % snap == 0 and breadth.across / 2 <= center <= side - breadth.across / 2
}

pub fn RoundPuddle.at(paint: Color?, breadth: Breadth, x: Int, y: Int) -> RoundPuddle? {
  if not (is_allowed(x, breadth, 960) and is_allowed(y, breadth, 560)) { return none }
  RoundPuddle { paint, breadth, x, y }
}

// The puddle whose center is as near to a place as it may be.
pub fn RoundPuddle.near(paint: Color?, breadth: Breadth, place: Vector) -> RoundPuddle {
  inside = square.keep_inside(place, F64(snap * (breadth.across / 2).ceil_div(snap)))
  RoundPuddle { paint, breadth, x: snapped(inside.x), y: snapped(inside.y) }
}

fn snapped(distance: F64) -> Int {
  snap * ((distance / F64(snap)).round().to_int() else panic("it's on the square"))
}

pub fn RoundPuddle.center(self) -> Vector { xy(F64(@x), F64(@y)) }

pub fn RoundPuddle.radius(self) -> F64 { F64(@breadth.across / 2) }

pub fn RoundPuddle.poured(self) -> Puddle {
  Puddle { center: @center(), half_size: xy(@radius(), @radius()), paint: @paint }
}

// They're in the order that they were added, so the last is on top.
pub data Layout { puddles: List<RoundPuddle> = [] } where puddles.size <= most_puddles
Layout is Json { is_saved = true }

pub fn Layout.poured(self) -> List<Puddle> { @puddles.map(puddle => puddle.poured()) }

// Returns false if there's no room for another.
pub fn Layout.add(edit self, puddle: RoundPuddle) -> Bool {
  claim result == (old @puddles.size < 12)
  claim @puddles == if result { old @puddles + [puddle] } else { old @puddles }

  if @puddles.size == most_puddles { return false }
  @puddles.push(puddle)
  true
}

// A puddle that's moved keeps its place in the pile.
pub fn Layout.move(edit self, at: Size, place: Vector) {
  @puddles[at] = RoundPuddle.near(@puddles[at].paint, @puddles[at].breadth, place)
}

pub fn Layout.remove(edit self, at: Size) { _ = @puddles.remove(at) }

// The puddle that a press takes hold of, which is the top one there. But the selected puddle can be
// taken from under one that could hide it, and a small one from within `reach` of its center.
pub fn Layout.grabbed(self, place: Vector, reach: F64, selected: Size?) -> Size? {
  top = @puddles.find_last_where(it => it.poured().covers(place))
    else return @puddles.find_last_where(it => (it.center() - place).length() <= reach)

  at = selected else return top
  could_be_hidden = @puddles[at].radius() <= @puddles[top].radius()
  if could_be_hidden and @puddles[at].poured().covers(place) { at } else { top }
}

// The same puddles, in an order that depends on when they were added only where they overlap.
pub fn Layout.sorted(self) -> Layout {
  var left = copy @puddles, sorted = Layout {}
  while not left.is_empty() {
    lowest = List
      .filled_by(left.size, at => at)
      .filter(at => not left[..at].any(under => under.poured().may_overlap(left[at].poured())))
    first = lowest.min_by(at => (left[at].x, left[at].y)) else panic("nothing is under the first")
    _ = sorted.add(left.remove(first))
  }

  sorted
}
