// What a player's job is made of. Its guides aren't kept, but come from riding its moves again.
import unicode
import ./bicycle { Move }
import ./guide { Cell }
import ./puddle_layout { Layout }
import ./ride { Course, Ride, guides_change_no_paint, replay }
import ./step { Step, move_of }
import ./town { center_line_start }
import ./trim { guides_for, survives_trimming }

pub const longest_name = 30
pub const least_cells = 40
pub const most_moves = 2400

// Two jobs are the same job if their designs are equal.
pub data Design { layout: Layout, steps: List<Step> } where steps.size <= most_moves

pub type Name = Text where 1 <= it.char_count() <= longest_name

// A job that's been made or received, and is ready to keep.
pub data Draft { name: Name, design: Design }

pub fn bare_course(layout: Layout) -> Course {
  Course { start: center_line_start, puddles: layout.poured(), guides: [] }
}

pub fn Design.moves(self) -> List<Move> { @steps.map(step => move_of(step)) }

// Its guides are the paint that the moves leave, trimmed.
pub fn Design.course(self) -> Course {
  // So the job can be done, by those moves.
  claim every ride: Ride {
    if identical(ride.course, result) and identical(ride.moves, @moves()) { is_flawless(ride) }
  }

  // Its guide cells are just those of that ride's paint that survive trimming.
  claim every ride: Ride, cell: Cell {
    if identical(ride.course, result) and identical(ride.moves, @moves()) {
      ride.road.surface(cell).is_guide()
        == (ride.road.surface(cell).top is not none and survives_trimming(ride.road, cell))
    }
  }

  traced = replay(bare_course(@layout), @moves())
  course = Course { ..bare_course(@layout), guides: guides_for(traced.road) }

  // On the finished course, the same moves leave the same paint that was traced.
  prove every ride: Ride {
    if identical(ride.course, course) and identical(ride.moves, traced.moves) {
      every cell: Cell { ride.road.surface(cell).top == traced.road.surface(cell).top }
    }
  } by {
    if identical(ride.course, course) and identical(ride.moves, traced.moves) {
      // The two courses differ only in their guides.
      guides_change_no_paint(ride, traced)
    }
  }

  course
}

// Every guide cell is covered, and no cell is stray. There's a guide cell if there's any paint.
pub spec fn is_flawless(ride: Ride) -> Bool {
  every cell: Cell {
    ride.road.surface(cell).is_covered() == ride.road.surface(cell).is_guide()
      and not ride.road.surface(cell).is_stray()
  }
    and if any cell: Cell { ride.road.surface(cell).top is not none } {
      any cell: Cell { ride.road.surface(cell).is_guide() }
    }
}

pub proof fn flawless_scores_100(ride: Ride) {
  require is_flawless(ride)
  claim if ride.road.tally() returns tally {
    tally.stray == 0 and (tally.ordered == 0 or tally.score() == 100)
  }

  claim every cell: Cell {
    if ride.road.surface(cell).top is not none and ride.road.tally() returns tally {
      tally.ordered > 0
    }
  }

  prove every cell, surface in ride.road.cells { surface == ride.road.surface(cell) }
  prove every _, surface in ride.road.cells {
    not surface.is_stray() and surface.is_covered() == surface.is_guide()
  }

  prove ride.road.cells.values().count(it => it.is_stray()) == 0
  prove ride.road.cells.values().count(it => it.is_covered())
    == ride.road.cells.values().count(it => it.is_guide())
}

pub type Fault = no_name | long_name | little_paint | long_ride

// All that stands in the way of making a job.
pub fn faults_of(typed_name: Str, painted_cells: Int, moves: Int) -> List<Fault> {
  claim result.is_empty()
    == (1 <= unicode.trim(typed_name).char_count() <= 30 and painted_cells >= 40 and moves <= 2400)

  length = unicode.trim(typed_name).char_count()
  var faults = List<Fault>()
  if length == 0 { faults.push(:no_name) }
  if length > longest_name { faults.push(:long_name) }
  if painted_cells < least_cells { faults.push(:little_paint) }
  if moves > most_moves { faults.push(:long_ride) }
  faults
}

// Every job comes from here, whether it's made in the workshop or read from a link.
pub fn draft_of(typed_name: Str, layout: Layout, steps: [Step]) -> Draft? {
  claim if result is some(draft) {
    draft.name == unicode.trim(typed_name) and draft.design.steps == steps
  }

  sorted = layout.sorted()
  ride = replay(bare_course(sorted), steps.map(step => move_of(step)))
  if not faults_of(typed_name, ride.road.painted_count, steps.size).is_empty() { return none }
  Draft { name: unicode.trim(typed_name), design: Design { layout: sorted, steps } }
}
