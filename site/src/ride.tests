import ./guide { straight }
import ./puddle { spill, water }
import ./score { Tally }
import ./vector { xy }

// The spill's first repeat falls on the guide, which has 6 by 2 cells.
fn short_course() -> Course {
  Course {
    start: Pose(xy(100, 100), 0),
    puddles: [spill(:white, xy(160, 100), 32, 80)],
    guides: [straight(:white, xy(244, 100), xy(268, 100))],
  }
}

fn go(edit ride: Ride, steps: Int, heading: F64 = 0.0) {
  for _ in 0..steps { ride.advance(Move { heading }) }
}

test "the first repeat covers the guide, and the second is stray" {
  var ride = Ride(short_course())
  go(edit ride, 110)
  expect ride.road.tally() == Tally { ordered: 12, covered: 12, stray: 0 }
  go(edit ride, 50)
  expect ride.road.tally().covered == 12 and 32 <= ride.road.tally().stray <= 40
}

test "going back leaves the ride just as it was then" (before: u8, after: u8, turn: i8) {
  var ride = Ride(short_course())
  go(edit ride, before)
  earlier = copy ride
  go(edit ride, after, heading: F64(turn) / 100.0)
  expect ride.rewound(after) == earlier
  expect ride.rewound(1000) == Ride(short_course())
}

type Legs = List<(i8, u8, Bool)> where it.size <= 6

test "going back keeps the skids that came before" (legs: Legs, steps: u8) {
  var course = short_course()
  course.puddles.push(water(xy(300, 100), 60, 60))
  var ride = Ride(course)
  go(edit ride, 70)
  for _ in 0..15 { ride.advance(Move { heading: 0, is_skidding: true }) }
  for (turn, length, is_skidding) in legs {
    for _ in 0..length {
      ride.advance(Move { heading: F64(turn) / 40.0, is_skidding })
    }
  }

  earlier = copy ride
  for step in 0..steps {
    ride.advance(Move { heading: 1, is_skidding: step % 3 == 0 })
  }

  expect ride.rewound(steps) == earlier
}
