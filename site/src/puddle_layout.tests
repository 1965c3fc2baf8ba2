import json
import ./puddle { ground_at }

fn white(breadth: Breadth, x: F64, y: F64) -> RoundPuddle {
  RoundPuddle.near(:white, breadth, xy(x, y))
}

expect white(:small, 258, 277).center() == xy(256, 280)
expect Breadth.all.map(it => white(it, -48, -48).center()) == [xy(24, 24), xy(40, 40), xy(80, 80)]

expect Breadth.all.map(it => white(it, 999, 999).center())
  == [xy(936, 536), xy(920, 520), xy(880, 480)]

test "a center goes to the nearest multiple of 8 that's a radius from the curb" (
  breadth: Breadth,
  x: i16,
  y: i16,
) {
  place = xy(F64(x) / 16.0, F64(y) / 16.0)
  puddle = white(breadth, place.x, place.y)
  for (found, wanted, side) in [(puddle.x, place.x, 960), (puddle.y, place.y, 560)] {
    allowed =
      List.filled_by(side / 8, i => 8 * i).filter(it => 2 * min(it, side - it) >= breadth.across)
    expect allowed.has(found)
    expect allowed.all(other => (F64(found) - wanted).abs() <= (F64(other) - wanted).abs())
  }
}

test "a 13th puddle is refused, until one is removed" {
  var layout = Layout {}
  for i in 0..13 {
    expect layout.add(white(:small, 64.0 * F64(i + 1), 80)) == (i < 12)
  }

  layout.remove(0)
  expect layout.add(white(:large, 480, 280)) and layout.puddles[0].x == 128
}

test "a press takes the top puddle, or the selected one if that could be hidden" {
  layout = Layout {
    puddles: [white(:small, 160, 280), white(:large, 160, 280), white(:medium, 160, 280)],
  }

  expect [none, some(0), some(1)].map(it => layout.grabbed(xy(160, 280), 0, it)) == [2, 0, 2]
  expect layout.grabbed(xy(220, 280), 0, 0) == 1
  expect layout.grabbed(xy(260, 280), 0, 0) is none and layout.grabbed(xy(260, 280), 100, 0) == 2
}

test "a saved layout is refused if a puddle is off the grid or over the curb" {
  for (x, is_read) in [(24, true), (16, false), (25, false), (936, true), (944, false)] {
    saved = `{"puddles":[{"breadth":"small","y":280,"x":` + "{x}" + `}]}`
    expect (json.try_decode<Layout>(saved) is not none) == is_read
  }
}

type Few = List<(Color?, Breadth, u8, u8)> where it.size <= 12

test "sorting a layout changes no ground, and undoes a swap of puddles that are apart" (few: Few) {
  layout = Layout {
    puddles: few.map(
      ((paint, breadth, x, y)) => RoundPuddle.near(paint, breadth, xy(2.0 * F64(x), F64(y)))
    ),
  }

  sorted = layout.sorted()
  expect sorted.puddles.size == few.size and sorted.sorted() == sorted
  (before, after) = (layout.poured(), sorted.poured())
  for puddle in before {
    for point in puddle.shore() {
      place = point + (puddle.center - point) * 0.01
      expect ground_at(after, place) == ground_at(before, place)
    }
  }

  for at in 1..few.size {
    var swapped = copy layout
    swapped.puddles.swap(at - 1, at)
    if not before[at - 1].may_overlap(before[at]) { expect swapped.sorted() == sorted }
  }
}
