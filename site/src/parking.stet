// The player's rides wait here during another job, the foreman's ride or a reload.
import json { Json }
import widgets/toasts
import ./bicycle { Move }
import ./game
import ./town { TownJob }

// The keys are the jobs' names, so that what's saved can still be read if a job is dropped.
data Rides { moves: Map<Text, List<Move>> = Map() }
Rides is Json { is_saved = true }

// Each tab keeps its own, so that a ride in one never replaces a ride in another.
var rides = json.try_decode<Rides>(Storage.get(:session, "rides") else "") else Rides {}

pub fn moves_for(job: TownJob) -> List<Move> { @rides.moves.get(job.name) else [] }

pub fn leave(job: TownJob, take moves: List<Move>) {
  // The foreman's ride is never kept as the player's, and no ride is kept under another job.
  proved require game.mode is not :welcome | :watching
  proved require job == game.job

  @rides.moves[job.name] = moves
}

// This is not a slot, since a claim can't tell which area a slot writes to.
pub fn save_rides() {
  // The records are in another area, so this can't change them.
  claim before Storage.set(area, _, _) { area == :session }

  if @rides.moves.is_empty() { return }
  if not Storage.set(:session, "rides", json.encode(@rides)) {
    toasts.show("This browser couldn't save your rides, so a reload would set them back.")
  }
}

// The job that was open before a reload. A new tab has none.
pub fn job_left_open() -> TownJob? { TownJob.from_name(try Storage.get(:session, "open_job")) }

pub fn save_open_job(job: TownJob) {
  claim before Storage.set(area, _, _) { area == :session }

  // If this fails, so does saving the rides, which tells the player.
  _ = Storage.set(:session, "open_job", job.name)
}
