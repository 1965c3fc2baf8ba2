// The job that's on the square, and the ride so far.
import widgets/toasts
import ./bicycle { Move }
import ./controls
import ./forecast { Forecast }
import ./jobs { Job }
import ./ride { Ride, replay }
import ./rider { Rider, heading_for }
import ./tire { sector_count }

// Undo goes back half a turn of the front wheel.
const moves_per_undo = sector_count / 2

pub var job = Job.center_line
pub var ride = Ride(Job.center_line.plan().course)
var rider = Rider(Job.center_line.plan().course.start)

// A ride waits here while the player looks at another job.
var parked = Map<Job, List<Move>>()

// This goes up whenever the ride is replaced, so that the board knows to paint it afresh.
pub var edition = 0

pub live plan = @job.plan()
pub live tally = @ride.road.tally()
pub live has_moved = not @ride.moves.is_empty()

// The bicycle is drawn part of the way to its next move, so that it glides.
pub live pose = @ride.bicycle.pose.steered(@rider.heading).rolled(@rider.extra_distance)

pub live forecast = Forecast(@ride.bicycle, aim(), @ride.course.puddles)

// A mouse that's hovering only previews a heading. It steers once it's pressed.
fn aim() -> F64 {
  place = controls.hovering else return @rider.heading
  heading_for(place, @ride.bicycle.pose) else @rider.heading
}

pub fn open(choice: Job) {
  @parked[@job] = @ride.moves
  @job = choice
  show(replay(@plan.course, @parked.get(choice) else []))
}

fn show(take next: Ride) {
  @rider = Rider(next.bicycle.pose)
  @ride = next
  @edition += 1
}

pub fn undo() { show(@ride.rewound(moves_per_undo)) }

pub action start_over() {
  overlap if running

  (swept_job, moves) = (@job, copy @ride.moves)
  show(Ride(@plan.course))
  if await toasts.show_with_button("The square is swept clean.", "Bring it back", duration: 6s) {
    open(swept_job)
    show(replay(@plan.course, moves))
  }
}

pub fn pass_time(seconds: F64) {
  for move in @rider.ride_for(seconds, controls.held, @ride.bicycle.pose) { @ride.advance(move) }
}
