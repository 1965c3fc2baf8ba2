import ./jobs { Job }
import ./ride { replay }
import ./route { moves_along }

test "after a skid, the forecast has just the marks that riding on makes" {
  course = Job.double_time.plan().course
  var ride = replay(course, moves_along(course.start, [:ahead(140), :skid(30)]))
  forecast = Forecast(ride.bicycle, 0.2, course.puddles)
  printed = ride.marks.size
  for _ in 0..moves_ahead { ride.advance(Move { heading: 0.2 }) }
  expect forecast.marks.size > 200 and forecast.marks == ride.marks[printed..]
  expect forecast.rear_track.last() == ride.bicycle.pose.rear
}

test "the forecast goes through water and fresh paint as the ride does" {
  course = Job.top_coat.plan().course
  var ride = replay(course, moves_along(course.start, [:ahead(500)]))
  forecast = Forecast(ride.bicycle, 0, course.puddles)
  printed = ride.marks.size
  for _ in 0..moves_ahead { ride.advance(Move { heading: 0 }) }
  expect not forecast.marks.is_empty() and forecast.marks == ride.marks[printed..]
}
