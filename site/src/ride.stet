// A ride is a list of moves, and all that they've done to the tires and the road.
import ./bicycle { Bicycle, Move, Pose }
import ./guide { Cell, Guide, cell_at }
import ./paint { Color }
import ./puddle { Puddle }
import ./road { Road }
import ./wheel { Mark, paint_in }

// The square as the rider finds it.
pub data Course { start: Pose, puddles: List<Puddle>, guides: List<Guide> }

pub type Ride {
  pub readonly course: Course,
  pub readonly moves: List<Move>,
  pub readonly bicycle: Bicycle,
  // These are in the order that they were printed.
  pub readonly marks: List<Mark>,
  pub readonly road: Road,
}
  // All of the paint on the road came off the tires, and is no more than they picked up.
  claim every color: Color { paint_in(@marks, color) == @bicycle.laid(color) }
  claim every color: Color { paint_in(@marks, color) <= @bicycle.picked(color) }
  // A cell is scored by the last mark that fell in it.
  claim every cell: Cell { @road.surface(cell).top == top_color(@marks, cell) }

spec fn top_color(marks: [Mark], cell: Cell) -> Color? {
  last = marks.last() else return none
  if cell_at(last.at) == cell { last.dab.color } else { top_color(marks[..marks.size - 1], cell) }
}

pub fn Ride.new(take course: Course) -> Ride {
  claim result.marks.is_empty() and result.moves.is_empty()
  claim every color: Color { result.bicycle.picked(color) == 0 }

  road = Road(course.guides)
  bicycle = Bicycle { pose: course.start }
  Ride { course, moves: [], bicycle, marks: [], road }
}

pub fn Ride.advance(edit self, move: Move) {
  claim @moves == old @moves + [move]

  @moves.push(move)
  printed = @bicycle.advance(move, @course.puddles)
  for at, mark in printed {
    invariant every color: Color {
      paint_in(@marks, color) == paint_in(old @marks, color) + paint_in(printed[..at], color)
    }

    invariant every cell: Cell { @road.surface(cell).top == top_color(@marks, cell) }

    @road.paint(cell_at(mark.at), mark.dab.color)
    @marks.push(mark)
  }

  prove every color: Color {
    paint_in(@marks, color) == paint_in(old @marks, color) + paint_in(printed, color)
  }

  prove every color: Color { paint_in(@marks, color) == @bicycle.laid(color) }
  prove every color: Color { @bicycle.laid(color) <= @bicycle.picked(color) }
}

pub fn replay(course: Course, moves: [Move]) -> Ride {
  var ride = Ride(course)
  for move in moves { ride.advance(move) }
  ride
}

// The ride as it was some moves ago. It's ridden again from the start, so the rules can't be bent
// by going back.
pub fn Ride.rewound(self, steps: Size) -> Ride {
  replay(@course, @moves[..max(0, @moves.size - steps)])
}
