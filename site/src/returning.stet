// A tab notes where the player is as it's left, and goes back there after a reload.
import ./game
import ./parking { Place }
import ./workshop
import ./your_jobs

task begin {
  your_jobs.let_go_of_removed()
  parking.tell_of_cuts(your_jobs.offered())

  // A link may have opened its job already.
  if game.mode != :welcome { return }
  if your_jobs.offered().first_where(it => it.key() == parking.last_place.job_key) is some(job) {
    game.open(job)
    if job == :workshop { game.set_laying_out(parking.last_place.is_laying_out) }
  } else {
    skip_ahead()
  }
}

// The welcome opens partway through the foreman's ride, so that there's paint to see at once. For
// someone who has asked for less motion, it opens at the end.
fn skip_ahead() {
  head_start = if Window.matches_media("(prefers-reduced-motion: reduce)") { 600.0 } else { 38.0 }
  game.pass_time(head_start)
}

// A phone can drop a hidden tab with no further warning.
task save_on_leaving {
  loop {
    await Window.wait_for(["pagehide", "visibilitychange"])
    game.park()
    place = Place {
      job_key: game.job.key(),
      layout: workshop.layout,
      is_laying_out: game.mode == :laying_out,
    }

    parking.save(if game.mode == :welcome { none } else { place })
  }
}
