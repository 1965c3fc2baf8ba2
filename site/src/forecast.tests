import ./bicycle { Pose }
import ./helpers/riding { ride_by }
import ./ride { replay }
import ./rider { Controls, Rider }
import ./route { moves_along }
import ./town { TownJob }
import ./vector { xy }

test "after a skid, the forecast has just the marks that riding on makes" {
  course = TownJob.double_time.plan().course
  var ride = replay(course, moves_along(course.start, [:ahead(140), :skid(30)]))
  forecast = Forecast(ride.bicycle, Aim { heading: 0.2 }, course.puddles)
  printed = ride.marks.size
  for _ in 0..moves_ahead { ride.advance(Move { heading: 0.2 }) }
  expect forecast.marks.size > 200 and forecast.marks == ride.marks[printed..]
  expect forecast.rear_track.last() == ride.bicycle.pose.rear
}

test "the forecast goes through water and fresh paint as the ride does" {
  course = TownJob.top_coat.plan().course
  var ride = replay(course, moves_along(course.start, [:ahead(500)]))
  forecast = Forecast(ride.bicycle, Aim { heading: 0 }, course.puddles)
  printed = ride.marks.size
  for _ in 0..moves_ahead { ride.advance(Move { heading: 0 }) }
  expect not forecast.marks.is_empty() and forecast.marks == ride.marks[printed..]
}

// Where the front wheel goes if the player pedals, or presses on a place, for ten seconds.
fn track_ridden(start: Pose, lead: Vector?) -> List<Vector> {
  ride_by(start, 10, 60, _ => Controls { is_pedaling: true, lead }).map(seen => seen.pose.front)
}

fn place_for(at: (u8, u8)) -> Vector { xy(60.0 + 3.3 * F64(at.0), 60.0 + 1.7 * F64(at.1)) }

// A track that has ended stays at its last place.
fn place_on(track: [Vector], step: Size) -> Vector { track[min(step, track.size - 1)] }

test "the forecast goes where the controls then take the bicycle" (
  from: (u8, u8),
  turn: i8,
  pointer: (u8, u8)?,
) {
  (start, lead) = (Pose(place_for(from), F64(turn) / 40.0), pointer.map(it => place_for(it)))
  ridden = track_ridden(start, lead)
  shown = Forecast(Bicycle { pose: start }, Aim { heading: start.heading, lead }, []).front_track
  for step in 0..=moves_ahead {
    expect (place_on(shown, step) - place_on(ridden, step)).length() < 3.0

    // The bicycle stops 8 to 10 short of a pointer, but the forecast shows the way on.
    if lead is some(place) and (place_on(ridden, step) - place).length() <= 10.0 { break }
  }
}

test "by the curb, the forecast turns the long way round, as the bicycle then does" {
  (start, place) = (Pose(xy(692, 537), 0.4), xy(100, 540))
  ridden = track_ridden(start, place)
  shown = Forecast(Bicycle { pose: start }, Aim { heading: 0.4, lead: place }, []).front_track
  expect shown[moves_ahead].x < 600.0
  for step in 0..=moves_ahead { expect (shown[step] - ridden[step]).length() < 3.0 }
}
