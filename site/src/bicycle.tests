import ./puddle { spill }
import ./vector { xy }

test "on a circle of five turns, the rear wheel cuts inside on one of four" {
  center = xy(400, 300)
  radius = 5.0 * circumference / tau
  var bicycle = Bicycle { pose: Pose(center + xy(0, -radius), 0) }
  for step in 0..480 {
    _ = bicycle.advance(Move { heading: (F64(step) + 0.5) * patch_length / radius }, [])
  }

  expect (bicycle.pose.front - center).length().is_near(radius, 0.1)
  expect (bicycle.pose.rear - center).length().is_near(4.0 * circumference / tau, 0.7)
}

test "going straight, both tires print in the same places" {
  var bicycle = Bicycle { pose: Pose(xy(100, 100), 0) }
  var marks = List<Mark>()
  for _ in 0..110 {
    marks.append(bicycle.advance(Move { heading: 0 }, [spill(:red, xy(150, 100), 20, 80)]))
  }

  expect marks.all(mark => mark.at.x.is_near(150.0 + circumference, 11))
  expect marks.size >= 2 * 36
}

test "however it's ridden, the bicycle stays whole and in the square" (turns: List<(i8, u8)>) {
  var bicycle = Bicycle { pose: Pose(xy(60, 60), 0) }
  for (turn, steps) in turns {
    for _ in 0..steps {
      before = copy bicycle.pose
      _ = bicycle.advance(Move { heading: F64(turn) / 20.0 }, [])
      pose = bicycle.pose
      expect (pose.front - pose.rear).length().is_near(wheelbase, 1e-6)
      expect (pose.rear - before.rear).length() <= patch_length + 1e-6
      expect square.keep_inside(pose.front, 0) == pose.front
    }
  }
}

test "steering gets the bicycle out of a corner" {
  var bicycle = Bicycle { pose: Pose(xy(60, 60), -0.75 * pi) }
  for _ in 0..100 { _ = bicycle.advance(Move { heading: -0.75 * pi }, []) }
  expect bicycle.pose.front == xy(tire_width, tire_width)
  for _ in 0..200 { _ = bicycle.advance(Move { heading: 0.2 * pi }, []) }
  expect bicycle.pose.front.x > 150.0 and bicycle.pose.front.y > 100.0
}
