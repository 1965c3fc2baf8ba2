import ./helpers/riding { pose_after }
import ./vector { xy }

const start = Pose(xy(100, 300), 0)

test "the bicycle stands still until it's pedaled" {
  expect pose_after(start, 2, Controls { turn: 1 }) == start
}

test "pedaling goes as far on a slow screen as on a fast one" {
  for rate in [30, 60, 144] {
    pose = pose_after(start, 3, Controls { is_pedaling: true }, frames_a_second: rate)
    expect pose.front.x.is_near(392, 3) and pose.front.y == 300.0
  }
}

test "a heading that's nearly straight is straightened, and a slanted one is kept" {
  pedaling = Controls { is_pedaling: true }
  expect pose_after(Pose(start.front, 0.05), 1, pedaling).heading.is_near(0, 1e-9)
  expect pose_after(Pose(start.front, 0.2), 1, pedaling).heading.is_near(0.2, 1e-9)
}

test "a right turn goes clockwise" {
  expect pose_after(start, 1, Controls { is_pedaling: true, turn: 1 }).front.y > 330.0
}

test "pedaling at the curb makes no moves, but steering gets away from it" {
  at_curb = pose_after(start, 12, Controls { is_pedaling: true })
  var rider = Rider(at_curb)
  expect rider.ride_for(1, Controls { is_pedaling: true }, at_curb).is_empty()
  expect pose_after(at_curb, 6, Controls { lead: xy(700, 200) }).front.x < 720.0
}
