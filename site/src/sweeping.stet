// Start over sweeps a ride off the square. It's kept, and a notice or Undo can bring it back.
import widgets/toasts
import ./bicycle { Move }
import ./game
import ./jobs { Job }
import ./swept { SweptRides }

var swept = SweptRides()

// The id of the ride that was last swept from the open job.
pub live latest = @swept.latest(game.job)

pub fn start_over() {
  // The foreman's ride is never swept, or it would be offered back as the player's.
  proved require game.mode is :riding | :laying_out

  swap_ride([], "The square is swept clean.")
}

pub fn bring_back(id: Size) {
  proved require game.mode is :riding | :laying_out

  swap_ride(@swept.take_back(game.job, id), "The other ride is swept away.")
  offer_back.stop_for(id)
}

// Puts other moves in place of the player's ride, which is kept and offered back.
fn swap_ride(moves: [Move], notice: Str) {
  proved require game.mode is :riding | :laying_out

  kept = if game.has_moved { some(@swept.keep(game.job, game.ride.moves)) } else { none }
  game.replace_moves(moves)
  if kept is some(id) { offer_back(id, game.job, notice) }
}

action offer_back(id: Size, swept_job: Job, notice: Text) {
  skip if running for id

  if await toasts.show_with_button(notice, "Bring it back", duration: 6s) {
    game.open(swept_job)
    bring_back(id)
  }
}

// Drops the rides of every other job, and their notices.
pub fn keep_only(jobs: [Job]) {
  for id, kept in copy @swept.rides {
    if kept is some(it) and not jobs.has(it.job) {
      _ = @swept.take_back(it.job, id)
      offer_back.stop_for(id)
    }
  }
}
