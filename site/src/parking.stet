// The player's rides wait here during another job, the foreman's ride or a reload.
import json { Json }
import widgets/toasts
import ./bicycle { Move }
import ./game
import ./jobs { Job }
import ./puddle_layout { Layout }

// The keys are the jobs' own, so that what's saved can still be read if a job is dropped.
data Rides { moves: Map<Text, List<Move>> = Map() }
Rides is Json { is_saved = true }

// Each tab keeps its own, so that a ride in one never replaces a ride in another.
var rides = json.try_decode<Rides>(Storage.get(:session, "rides") else "") else Rides {}

pub fn moves_for(job: Job) -> List<Move> { @rides.moves.get(job.key()) else [] }

pub fn leave(job: Job, take moves: List<Move>) {
  // The foreman's ride is never kept as the player's, and no ride is kept under another job.
  proved require game.mode is not :welcome | :watching
  proved require job == game.job

  @rides.moves[job.key()] = moves
}

pub fn keep_only(jobs: [Job]) {
  keys = jobs.map(job => job.key())
  @rides.moves.retain((key, _) => keys.has(key))
}

// This is not a slot, since a claim can't tell which area a slot writes to.
pub fn save_rides() {
  // The records are in another area, so this can't change them.
  claim before Storage.set(area, _, _) { area == :session }

  if @rides.moves.is_empty() { return }
  if not Storage.set(:session, "rides", json.encode(@rides)) {
    toasts.show("This browser couldn't save your rides, so a reload would set them back.")
  }
}

// The key of the job that was open before a reload. A new tab has none.
pub fn key_left_open() -> Text? { Storage.get(:session, "open_job") }

pub fn was_laying_out() -> Bool { Storage.get(:session, "is_laying_out") == "true" }

pub fn layout_left() -> Layout {
  json.try_decode<Layout>(Storage.get(:session, "layout") else "") else Layout {}
}

// These are apart from the rides, which can grow too long to save.
pub fn save_place(job: Job, layout: Layout, is_laying_out: Bool) {
  claim before Storage.set(area, _, _) { area == :session }

  // If these fail, so does saving the rides, which tells the player.
  _ = Storage.set(:session, "open_job", job.key())
  _ = Storage.set(:session, "layout", json.encode(layout))
  _ = Storage.set(:session, "is_laying_out", "{is_laying_out}")
}
