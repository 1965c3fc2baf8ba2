import ./puddle { spill, water }
import ./vector { xy }

test "on a circle of five turns, the rear wheel cuts inside on one of four" {
  center = xy(400, 300)
  radius = 5.0 * circumference / tau
  var bicycle = Bicycle { pose: Pose(center + xy(0, -radius), 0) }
  for step in 0..480 {
    _ = bicycle.advance(Move { heading: (F64(step) + 0.5) * patch_length / radius }, [])
  }

  expect (bicycle.pose.front - center).length().is_near(radius, 0.1)
  expect (bicycle.pose.rear - center).length().is_near(4.0 * circumference / tau, 0.7)
}

test "going straight, both tires print in the same places" {
  var bicycle = Bicycle { pose: Pose(xy(100, 100), 0) }
  var marks = List<Mark>()
  for _ in 0..110 {
    marks.append(bicycle.advance(Move { heading: 0 }, [spill(:red, xy(150, 100), 20, 80)]))
  }

  expect marks.all(mark => mark.at.x.is_near(150.0 + circumference, 11))
  expect marks.size >= 2 * 36
}

test "however it's ridden, the bicycle stays whole and in the square" (turns: List<(i8, u8)>) {
  var bicycle = Bicycle { pose: Pose(xy(60, 60), 0) }
  for (turn, steps) in turns {
    for _ in 0..steps {
      before = copy bicycle.pose
      _ = bicycle.advance(Move { heading: F64(turn) / 20.0 }, [])
      pose = bicycle.pose
      expect (pose.front - pose.rear).length().is_near(wheelbase, 1e-6)
      expect (pose.rear - before.rear).length() <= patch_length + 1e-6
      for wheel in [pose.front, pose.rear] { expect square.keep_inside(wheel, 0) == wheel }
    }
  }
}

test "steering gets the bicycle out of a corner" {
  var bicycle = Bicycle { pose: Pose(xy(60, 60), -0.75 * pi) }
  for _ in 0..100 { _ = bicycle.advance(Move { heading: -0.75 * pi }, []) }
  expect bicycle.pose.front == xy(tire_width, tire_width)
  for _ in 0..200 { _ = bicycle.advance(Move { heading: 0.2 * pi }, []) }
  expect bicycle.pose.front.x > 150.0 and bicycle.pose.front.y > 100.0
}

// Each patch is wet, so that every touch shows as a mark.
fn soaked(pose: Pose) -> Bicycle {
  var bicycle = Bicycle { pose: Pose(xy(100, 100), 0) }
  for _ in 0..50 {
    _ = bicycle.advance(Move { heading: 0 }, [spill(:red, xy(100, 100), 999, 999)])
  }

  Bicycle { ..bicycle, pose }
}

// A mark is under its own rib of the nearer tire, give or take the patch's length.
fn is_under_its_patch(mark: Mark, pose: Pose) -> Bool {
  tires = [(pose.front, pose.heading), (pose.rear, pose.frame_angle())]
  tires.any(((hub, angle)) => {
    place = hub + polar(angle, [-4.5, -1.5, 1.5, 4.5][mark.patch % 4]).across()
    (mark.at - place).length() <= 2.001
  })
}

// Sliding along the curb, the front wheel goes sideways, and it can push the rear one backward.
test "at the curb, paint stays on its own side of each tire" {
  var bicycle = soaked(Pose(xy(200, 80), -0.9)), marks_while_backing = 0
  for step in 0..90 {
    before = copy bicycle.pose
    marks = bicycle.advance(Move { heading: if step < 45 { -0.9 } else { -2.4 } }, [])
    expect marks.all(mark => is_under_its_patch(mark, bicycle.pose))
    if (bicycle.pose.rear - before.rear).dot(before.front - before.rear) < 0.0 {
      marks_while_backing += marks.count(mark => (mark.at - before.rear).length() < 10.0)
    }
  }

  expect marks_while_backing >= 16
}

test "however it's ridden, each mark is under the patch that made it" (legs: List<(i8, u8, Bool)>) {
  var bicycle = soaked(Pose(xy(60, 60), 0))
  for (turn, steps, is_skidding) in legs {
    for _ in 0..steps {
      marks = bicycle.advance(Move { heading: F64(turn) / 20.0, is_skidding }, [])
      expect marks.all(mark => is_under_its_patch(mark, bicycle.pose))
    }
  }
}

// The water is under the rear wheel alone.
test "a skid in water washes the rear tire's bottom sector, and prints nothing there" {
  var bicycle = soaked(Pose(xy(200, 100), 0))
  for _ in 0..3 {
    marks = bicycle.advance(Move { heading: 0, is_skidding: true }, [water(xy(156, 100), 40, 40)])
    expect marks.size == 4 and marks.all(mark => mark.at.x > 190.0)
  }

  for patch, load in bicycle.rear.tire.patches {
    expect (load is none) == (patch / 4 == bicycle.rear.sector)
  }
}

test "along the curb to each corner, the bicycle stays in the square and a clean tire stays clean" {
  (turn, corner) =
    each((0.25, xy(948, 548)), (0.75, xy(12, 548)), (1.25, xy(12, 12)), (1.75, xy(948, 12)))
  var bicycle = Bicycle { ..soaked(Pose(xy(480, 280), turn * pi)), rear: Wheel() }
  for _ in 0..400 {
    _ = bicycle.advance(Move { heading: turn * pi }, [])
    expect bicycle.rear.tire.patches.all(load => load is none)
  }

  expect bicycle.pose.front == corner
}

// The bicycle meets the curb at a slant, and is then steered back along it.
test "a rear wheel that the curb pushes backward turns backward" {
  var bicycle = Bicycle { pose: Pose(xy(200, 80), -0.9) }
  for _ in 0..45 { _ = bicycle.advance(Move { heading: -0.9 }, []) }
  before = copy bicycle
  for _ in 0..20 { _ = bicycle.advance(Move { heading: -2.4 }, []) }
  expect (bicycle.pose.rear - before.pose.rear).dot(polar(-0.9, 1)).is_near(-11, 1)
  expect 5 <= (before.rear.sector - bicycle.rear.sector).floor_mod(48) <= 6
}

test "however it's ridden, the rear wheel has turned as far as it has rolled" (
  legs: List<(i8, u8)>,
) {
  var bicycle = Bicycle { pose: Pose(xy(60, 60), 0) }, rolled = 0.0
  for (turn, steps) in legs {
    for _ in 0..steps {
      before = copy bicycle.pose
      _ = bicycle.advance(Move { heading: F64(turn) / 20.0 }, [])
      rolled += (bicycle.pose.rear - before.rear).dot(polar(bicycle.pose.frame_angle(), 1))
      lag = turn_between(tau * F64(bicycle.rear.sector) / 48.0, tau * rolled / 96.0)
      expect lag.abs() <= tau / 48.0 + 1e-6
    }
  }
}
