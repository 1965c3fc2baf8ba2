// The job that's on the square, who is riding it, and the ride so far.
import ./bests
import ./bicycle { Move }
import ./controls
import ./forecast { Aim }
import ./jobs { Job, Plan }
import ./parking
import ./playback { Playback }
import ./ride { Ride, replay }
import ./rider { Rider }
import ./step { rounded }
import ./tire { sector_count }
import ./town { TownJob }
import ./workshop

// Undo goes back half a turn of the front wheel.
const moves_per_undo = sector_count / 2

const foreman_speed = 170.0

// The foreman rides to welcome the player, and again when the player asks to watch.
// Only the workshop has laying out.
pub type Mode = welcome | riding | laying_out | watching | handed_in

pub var mode = Mode.welcome
pub var job = Job.town(:free_ride)
pub var ride = Ride(TownJob.free_ride.plan().course)
var rider = Rider(TownJob.free_ride.plan().course.start)
var foreman = foreman_for(TownJob.free_ride.plan())

// This goes up whenever the ride is replaced, so that the board knows to paint it afresh.
pub var edition = 0

pub live plan = @job.plan(workshop.layout)
pub live tally = @ride.road.tally()
pub live is_foreman_riding = @mode is :welcome | :watching
pub live has_moved = @mode is :riding | :laying_out and not @ride.moves.is_empty()

pub live is_skidding = if @mode == :riding {
  controls.held.is_skidding
} else {
  @is_foreman_riding and @foreman.is_skidding()
}

// The bicycle is drawn part of the way to its next move, so that it glides.
pub live pose = if @is_foreman_riding {
  @ride.bicycle.pose.rolled(@foreman.extra_distance)
} else {
  @ride.bicycle.pose.steered(@rider.heading).rolled(@rider.extra_distance)
}

// What to forecast. A hovering mouse previews a ride, and only steers once it's pressed.
pub fn aim() -> Aim? {
  if @mode != :riding { return none }
  Aim { heading: @rider.heading, lead: controls.held.lead else controls.hovering }
}

fn foreman_for(orders: Plan) -> Playback { Playback(orders.moves(), foreman_speed) }

pub fn open(choice: Job) {
  park()
  is_riding_it = choice == @job and @mode == :riding
  @mode = if choice == :workshop and not is_riding_it { :laying_out } else { :riding }
  @job = choice
  show(replay(@plan.course, parking.moves_for(choice)))
}

pub fn set_laying_out(is_laying_out: Bool) {
  proved require @job == :workshop

  @mode = if is_laying_out { :laying_out } else { :riding }
  @rider = Rider(@ride.bicycle.pose)
  controls.release_all()
}

// Makes the same moves on the workshop's present layout.
pub fn ride_again() {
  proved require @mode == :laying_out

  show(replay(@plan.course, @ride.moves))
}

pub fn watch_foreman() {
  park()
  @mode = :watching
  @foreman = foreman_for(@plan)
  show(Ride(@plan.course))
}

// Gives the bicycle to the player.
pub fn take_over() {
  open(if @mode == :welcome { bests.records.next_job() } else { @job })
}

pub fn hand_in() {
  // The foreman's ride is never handed in as the player's.
  proved require @mode is not :welcome | :watching

  // No score is too high or too low to count.
  claim if (old @job).is_scored() { bests.enter called }

  @mode = :handed_in
  controls.release_all()
  if @job.is_scored() { bests.enter(@job, @tally.score()) }
}

// Leaves the player's ride where it can be found again.
pub fn park() {
  if not @is_foreman_riding { parking.leave(@job, @ride.moves) }
}

fn show(take next: Ride) {
  // A ride that's been handed in stays as it was scored, until its print is closed.
  proved require @mode != :handed_in

  @rider = Rider(next.bicycle.pose)
  @ride = next
  @edition += 1
}

pub fn rewind() {
  proved require @mode == :riding

  show(@ride.rewound(moves_per_undo))
}

// Puts other moves in place of the player's.
pub fn replace_moves(moves: [Move]) {
  proved require @mode is :riding | :laying_out

  show(replay(@plan.course, moves))
}

pub fn pass_time(seconds: F64) {
  // A ride that's been handed in stays as it was scored.
  claim if old @mode == :handed_in { Ride.advance never called }

  moves = match @mode {
    :riding => @rider.ride_for(seconds, controls.held, @ride.bicycle.pose)
    :welcome | :watching => @foreman.play_for(seconds)
    :laying_out | :handed_in => return
  }

  // What the workshop prints is then just what its job will order, and the same line prints it
  // again.
  for move in moves {
    @ride.advance(if @job is :town(_) { move } else { rounded(move) })
  }
}
