// The job that's on the square, and the ride so far.
import ./controls
import ./jobs { Job }
import ./ride { Ride }
import ./rider { Rider }

pub var job = Job.center_line
pub var ride = Ride(Job.center_line.plan().course)
var rider = Rider(Job.center_line.plan().course.start)

// This goes up whenever the ride is replaced, so that the board knows to paint it afresh.
pub var edition = 0

pub live plan = @job.plan()

// The bicycle is drawn part of the way to its next move, so that it glides.
pub live pose = @ride.bicycle.pose.steered(@rider.heading).rolled(@rider.extra_distance)

pub fn open(choice: Job) {
  @job = choice
  show(Ride(@plan.course))
}

fn show(take next: Ride) {
  @rider = Rider(next.bicycle.pose)
  @ride = next
  @edition += 1
}

pub fn pass_time(seconds: F64) {
  for move in @rider.ride_for(seconds, controls.held, @ride.bicycle.pose) { @ride.advance(move) }
}
