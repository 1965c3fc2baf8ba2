// Rides the bicycle by its controls, with no page.
import ../bicycle { Pose }
import ../rider { Controls, Rider }

// Where the bicycle is after a move, and how many seconds into the ride that is.
pub data Sighting { pose: Pose, seconds: F64 }

// The first sighting is of the start, and then there's one for each move. `controls_in` is given
// the number of each frame.
pub fn ride_by(
  start: Pose,
  seconds: Int,
  frames_a_second: Int,
  controls_in: fn(Int) -> Controls,
) -> List<Sighting> {
  var pose = copy start, rider = Rider(start)
  var sightings: List<Sighting> = [Sighting { pose, seconds: 0 }]
  for frame in 0..seconds * frames_a_second {
    for move in rider.ride_for(1.0 / F64(frames_a_second), controls_in(frame), pose) {
      pose = pose.steered(move.heading).rolled(2)
      sightings.push(Sighting { pose, seconds: F64(frame) / F64(frames_a_second) })
    }
  }

  sightings
}

pub fn pose_after(from: Pose, seconds: Int, controls: Controls, frames_a_second: Int = 60) -> Pose {
  ride_by(from, seconds, frames_a_second, _ => controls).last()?.pose else panic("it has a start")
}
