import ./guide { Cell }
import ./helpers/plain_trim { model_orders }
import ./helpers/samples { dashes_layout, layout_of, straight_on, tangle }
import ./paint { Color }
import ./puddle_layout { Breadth, RoundPuddle }
import ./score { Tally }
import ./step { step_nearest }

fn design_of(layout: Layout, steps: [Step]) -> Design {
  (draft_of("A job", layout, steps) else panic("it's within the limits")).design
}

fn tally_after(design: Design, moves: Size) -> Tally {
  replay(design.course(), straight_on(moves).map(step => move_of(step))).road.tally()
}

// The left, top, right and bottom of each outline of a color's guide, in order.
fn boxes(design: Design, color: Color) -> List<(F64, F64, F64, F64)> {
  found = design.course().guides[Int(color)].outlines().map(points => {
    (xs, ys) = (points.map(it => it.x), points.map(it => it.y))
    (xs.min() else 0.0, ys.min() else 0.0, xs.max() else 0.0, ys.max() else 0.0)
  })

  found.sorted_by(box => box.0.to_int() else panic("it's on the square"))
}

test "Dashes has 64 guide cells in four dashes, and two more dashes are 80 strays" {
  dashes = design_of(dashes_layout(), straight_on(251))
  expect dashes.course().guides.sum(guide => guide.outlines().size) == 4
  expect boxes(dashes, :white) == [240.0, 336.0, 432.0, 528.0].map(x => (x, 276.0, x + 32.0, 284.0))
  expect tally_after(dashes, 156) == Tally { ordered: 64, covered: 32, stray: 0 }
  expect tally_after(dashes, 346) == Tally { ordered: 64, covered: 64, stray: 80 }
}

test "red on top of white orders 40 red cells and 32 white" {
  layout = layout_of([(:white, :medium, 160, 280), (:red, :small, 160, 280)])
  design = design_of(layout, straight_on(156))
  expect design.course().guides.map(guide => (guide.color, guide.cells().size))
    == [(:white, 32), (:yellow, 0), (:blue, 0), (:red, 40)]

  // Each dash is two rows of 4 white, 10 red and 4 white cells, with no gaps.
  expect boxes(design, :red) == [236.0, 332.0].map(x => (x, 276.0, x + 40.0, 284.0))
  expect boxes(design, :white) == [220.0, 276.0, 316.0, 372.0].map(x => (x, 276.0, x + 16.0, 284.0))
}

test "a large puddle's guide is one line, which is 8 wide" {
  line = design_of(layout_of([(:blue, :large, 240, 280)]), straight_on(251))
  expect boxes(line, :blue) == [(324.0, 276.0, 592.0, 284.0)]
  expect tally_after(line, 251) == Tally { ordered: 134, covered: 134, stray: 0 }
}

test "a job needs 40 painted cells, and at most 2,400 moves" {
  expect [39, 40].map(cells => faults_of("a", cells, 2400)) == [[:little_paint], []]
  expect faults_of("", 0, 2401) == [:no_name, :little_paint, :long_ride]
  for (moves, is_made) in [(0, false), (61, false), (106, true), (2400, true), (2401, false)] {
    expect (draft_of("a", dashes_layout(), straight_on(moves)) is not none) == is_made
  }
}

fn name_from(typed: Str) -> Text? { draft_of(typed, dashes_layout(), straight_on(106))?.name }

expect name_from(" Ёж & <b>#1 ") == "Ёж & <b>#1"
expect name_from("   ") is none and name_from("\u{3000}\u{a0}\t") is none
expect name_from("a".repeat(31)) is none and name_from(" {"😀".repeat(30)} ") == "😀".repeat(30)

test "the same puddles make the same job in any order, unless that changes which is on top" {
  white = (some(Color.white), Breadth.medium, 160, 280)
  red = (some(Color.red), Breadth.small, 160, 280)
  far = (some(Color.blue), Breadth.small, 80, 80)
  designs = [[white, red, far], [white, far, red], [far, white, red], [red, white, far]].map(
    puddles => design_of(layout_of(puddles), straight_on(156))
  )
  expect designs.map(design => design == designs[0]) == [true, true, true, false]
}

// The tires only graze a puddle that's this far off their line.
test "a job whose paint is all edge keeps every cell, and its foreman scores 100" {
  grazed = design_of(layout_of([(:white, :medium, 160, 320)]), straight_on(346))
  expect tally_after(grazed, 346) == Tally { ordered: 108, covered: 108, stray: 0 }
}

test "thin paint between a job's dashes isn't ordered, and isn't stray" {
  layout = layout_of([(:white, :small, 160, 280), (:red, :medium, 304, 320)])
  expect tally_after(design_of(layout, straight_on(346)), 346)
    == Tally { ordered: 96, covered: 96, stray: 0 }
}

test "a job orders what the workshop's ride painted, trimmed, and its foreman scores 100" {
  set_time_limit(120s)
  (layout, steps) = tangle(each(0..12), 2400)
  design = design_of(layout, steps)
  in_workshop = replay(bare_course(layout), design.moves())
  foreman = replay(design.course(), design.moves())
  expect foreman.marks == in_workshop.marks

  var tops = Map<Cell, Color>()
  for mark in in_workshop.marks { tops[guide.cell_at(mark.at)] = mark.dab.color }
  expect in_workshop.road.painted_count == tops.size
  orders = model_orders(tops)
  ordered = orders.count((_, order) => order is :guide(_))
  expect foreman.road.tally() == Tally { ordered, covered: ordered, stray: 0 }
  expect foreman.road.tally().score() == 100
  expect Map.of(foreman.road.cells.keys(), cell => (cell, foreman.road.surface(cell).order))
    == orders
}
