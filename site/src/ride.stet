// A ride is a list of moves, and all that they've done to the tires and the road.
import ./bicycle { Bicycle, Move, Pose }
import ./guide { Cell, Guide, cell_at }
import ./paint { Color }
import ./puddle { Puddle, ground_at }
import ./road { Road, order_for }
import ./tire { lays_no_more_than_picked }
import ./wheel { Mark, paint_in }

// The square as the rider finds it.
pub data Course { start: Pose, puddles: List<Puddle>, guides: List<Guide> }

pub type Ride {
  pub readonly course: Course,
  pub readonly moves: List<Move>,
  pub readonly bicycle: Bicycle,
  // These are in the order that they were printed.
  pub readonly marks: List<Mark>,
  pub readonly road: Road,
}
  // Nothing but its moves, each made once on this course, has changed the bicycle or left a mark.
  claim identical(outcome_of(@course, @moves), some(Outcome { bicycle: @bicycle, marks: @marks }))
  // Nothing is ever printed in a puddle.
  claim every mark in @marks { ground_at(@course.puddles, mark.at) == :dry }
  // All of the paint on the road came off the tires, and is no more than they picked up.
  claim every color: Color { paint_in(@marks, color) == @bicycle.laid(color) }
  claim every color: Color { paint_in(@marks, color) <= @bicycle.picked(color) }
  // The town's orders stay as the course gave them.
  claim every cell: Cell { @road.surface(cell).order == order_for(@course.guides, cell) }
  // A cell is scored by the last mark that fell in it.
  claim every cell: Cell { @road.surface(cell).top == top_color(@marks, cell) }

spec data Outcome { bicycle: Bicycle, marks: List<Mark> }

// What some moves lead to, from clean tires. `Bicycle.advance` claims what each of them does.
spec fn outcome_of(course: Course, moves: [Move]) -> Outcome? {
  last = moves.last() else return Outcome { bicycle: Bicycle { pose: course.start }, marks: [] }
  earlier = try outcome_of(course, moves[..moves.size - 1])
  (bicycle, printed) = try advanced(earlier.bicycle, last, course.puddles)
  Outcome { bicycle, marks: earlier.marks + printed }
}

// Only proofs call this. To them, it's none if the move panics.
fn advanced(take bicycle: Bicycle, move: Move, puddles: [Puddle]) -> (Bicycle, List<Mark>)? {
  printed = bicycle.advance(move, puddles)
  (bicycle, printed)
}

spec fn top_color(marks: [Mark], cell: Cell) -> Color? {
  last = marks.last() else return none
  if cell_at(last.at) == cell { last.dab.color } else { top_color(marks[..marks.size - 1], cell) }
}

// Guides make no difference to the paint that some moves leave.
pub proof fn guides_change_no_paint(one: Ride, other: Ride) {
  require identical(one.course.start, other.course.start)
  require identical(one.course.puddles, other.course.puddles) and identical(one.moves, other.moves)
  claim every cell: Cell { one.road.surface(cell).top == other.road.surface(cell).top }
}

pub fn Ride.new(take course: Course) -> Ride {
  claim identical(result.course, course)
  claim result.marks.is_empty() and result.moves.is_empty()
  claim every color: Color { result.bicycle.picked(color) == 0 }

  road = Road(course.guides)
  bicycle = Bicycle { pose: course.start }
  Ride { course, moves: [], bicycle, marks: [], road }
}

pub fn Ride.advance(edit self, move: Move) {
  claim identical(@moves, old @moves + [move]) and identical(@course, old @course)

  @moves.push(move)
  printed = @bicycle.advance(move, @course.puddles)
  prove identical(advanced(old @bicycle, move, @course.puddles), some((@bicycle, printed)))
  for at, mark in printed {
    invariant identical(@marks, old @marks + printed[..at])
    invariant every color: Color {
      paint_in(@marks, color) == paint_in(old @marks, color) + paint_in(printed[..at], color)
    }

    invariant every cell: Cell { @road.surface(cell).top == top_color(@marks, cell) }

    @road.paint(cell_at(mark.at), mark.dab.color)
    @marks.push(mark)
  }

  prove every color: Color {
    paint_in(@marks, color) == paint_in(old @marks, color) + paint_in(printed, color)
  }

  prove every color: Color { paint_in(@marks, color) == @bicycle.laid(color) }
  proof lays_no_more_than_picked(@bicycle.front.tire)
  proof lays_no_more_than_picked(@bicycle.rear.tire)
  prove every color: Color { @bicycle.laid(color) <= @bicycle.picked(color) }
}

pub fn replay(course: Course, moves: [Move]) -> Ride {
  claim identical(result.course, course) and identical(result.moves, moves)

  var ride = Ride(course)
  for move in moves { ride.advance(move) }
  ride
}

// The ride as it was some moves ago. It's ridden again from the start, so the rules can't be bent
// by going back.
pub fn Ride.rewound(self, steps: Size) -> Ride {
  claim identical(result.course, @course)
  claim result.moves.size == max(0, @moves.size - steps)
  claim every at, move in result.moves { identical(move, @moves[at]) }

  replay(@course, @moves[..max(0, @moves.size - steps)])
}
