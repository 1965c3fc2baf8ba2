// The job that's on the square, who is riding it, and the ride so far.
import ./bests
import ./bicycle { Move }
import ./controls
import ./forecast { Aim }
import ./jobs { Job, Plan }
import ./parking
import ./playback { Playback }
import ./records { Records }
import ./ride { Ride, replay }
import ./rider { Rider }
import ./score { Percent }
import ./shelf { MadeJob }
import ./step { rounded }
import ./sweeping
import ./tire { sector_count }
import ./town { TownJob }
import ./workshop
import ./your_jobs

// Undo goes back half a turn of the front wheel.
const moves_per_undo = sector_count / 2

const foreman_speed = 170.0

// The foreman rides to welcome the player, and again when the player asks to watch.
// Only the workshop has laying out.
pub type Mode = welcome | riding | laying_out | watching | handed_in

pub var mode = Mode.welcome
pub var job = Job.town(:free_ride)
pub var ride = Ride(TownJob.free_ride.plan().course)
var rider = Rider(TownJob.free_ride.plan().course.start)
var foreman = foreman_for(TownJob.free_ride.plan())

// This goes up whenever the ride is replaced, so that the board knows to paint it afresh.
pub var edition = 0

pub live plan = @job.plan(workshop.layout)
pub live tally = @ride.road.tally()
pub live is_foreman_riding = @mode is :welcome | :watching
pub live has_moved = @mode is :riding | :laying_out and not @ride.moves.is_empty()

pub live is_skidding = if @mode == :riding {
  controls.held.is_skidding
} else {
  @is_foreman_riding and @foreman.is_skidding()
}

// The bicycle is drawn part of the way to its next move, so that it glides.
pub live pose = if @is_foreman_riding {
  @ride.bicycle.pose.rolled(@foreman.extra_distance)
} else {
  @ride.bicycle.pose.steered(@rider.heading).rolled(@rider.extra_distance)
}

// What to forecast. A hovering mouse previews a ride, and only steers once it's pressed.
pub fn aim() -> Aim? {
  if @mode != :riding { return none }
  Aim { heading: @rider.heading, lead: controls.held.lead else controls.hovering }
}

fn foreman_for(orders: Plan) -> Playback { Playback(orders.moves(), foreman_speed) }

task begin {
  let_go_of_removed_jobs()
  parking.tell_of_cuts(your_jobs.offered())

  // A link may have opened its job already.
  if @mode != :welcome { return }
  key = parking.key_left_open()
  if your_jobs.offered().first_where(it => it.key() == key) is some(left) {
    open(left)
    if left == :workshop { set_laying_out(parking.was_laying_out()) }
  } else {
    skip_ahead()
  }
}

// The welcome opens partway through the foreman's ride, so that there's paint to see at once. For
// someone who has asked for less motion, it opens at the end.
fn skip_ahead() {
  head_start = if Window.matches_media("(prefers-reduced-motion: reduce)") { 600.0 } else { 38.0 }
  pass_time(head_start)
}

pub fn open(choice: Job) {
  park()
  is_riding_it = choice == @job and @mode == :riding
  @mode = if choice == :workshop and not is_riding_it { :laying_out } else { :riding }
  @job = choice
  show(replay(@plan.course, parking.moves_for(choice)))
}

pub fn set_laying_out(is_laying_out: Bool) {
  proved require @job == :workshop

  @mode = if is_laying_out { :laying_out } else { :riding }
  @rider = Rider(@ride.bicycle.pose)
  controls.release_all()
}

// Makes the same moves on the workshop's present layout.
pub fn ride_again() {
  proved require @mode == :laying_out

  show(replay(@plan.course, @ride.moves))
}

pub fn watch_foreman() {
  park()
  @mode = :watching
  @foreman = foreman_for(@plan)
  show(Ride(@plan.course))
}

// Gives the bicycle to the player.
pub fn take_over() {
  open(if @mode == :welcome { bests.records.next_job() } else { @job })
}

pub fn hand_in() {
  // The foreman's ride is never handed in as the player's.
  proved require @mode is not :welcome | :watching

  // No score is too high or too low to count.
  claim if (old @job).is_scored() { bests.enter called }

  @mode = :handed_in
  controls.release_all()
  if @job.is_scored() { bests.enter(@job, @tally.score()) }
}

// A job that's been removed, in this tab or another, is closed, and its rides go.
pub fn let_go_of_removed_jobs() {
  if not your_jobs.is_offered(@job) { open(bests.records.next_job()) }
  parking.keep_only(your_jobs.offered())
  sweeping.keep_only(your_jobs.offered())
}

fn park() {
  if not @is_foreman_riding { parking.leave(@job, @ride.moves) }
}

// A phone can drop a hidden tab with no further warning.
task save_on_leaving {
  loop {
    await Window.wait_for(["pagehide", "visibilitychange"])
    park()
    place = parking.Place {
      job: @job,
      layout: workshop.layout,
      is_laying_out: @mode == :laying_out,
    }

    parking.save(if @mode == :welcome { none } else { place })
  }
}

fn show(take next: Ride) {
  // A ride that's been handed in stays as it was scored, until its print is closed.
  proved require @mode != :handed_in

  @rider = Rider(next.bicycle.pose)
  @ride = next
  @edition += 1
}

pub fn rewind() {
  proved require @mode == :riding

  show(@ride.rewound(moves_per_undo))
}

// Puts other moves in place of the player's.
pub fn replace_moves(moves: [Move]) {
  proved require @mode is :riding | :laying_out

  show(replay(@plan.course, moves))
}

pub fn pass_time(seconds: F64) {
  // A ride that's been handed in stays as it was scored.
  claim if old @mode == :handed_in { Ride.advance never called }

  moves = match @mode {
    :riding => @rider.ride_for(seconds, controls.held, @ride.bicycle.pose)
    :welcome | :watching => @foreman.play_for(seconds)
    :laying_out | :handed_in => return
  }

  // What the workshop prints is then just what its job will order, and the same line prints it
  // again.
  for move in moves {
    @ride.advance(if @job is :town(_) { move } else { rounded(move) })
  }
}
