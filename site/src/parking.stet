// The player's rides wait here during another job, the foreman's ride or a reload. So does the
// player's place, during a reload.
import json { Json }
import widgets/toasts
import ./bicycle { Move }
import ./cutting { cut_to, length_to_free }
import ./game
import ./jobs { Job }
import ./puddle_layout { Layout }

// The items in a tab's storage. The last three hold the place.
const rides_item = "rides"
const open_job_item = "open_job"
const layout_item = "layout"
const laying_out_item = "is_laying_out"

// The keys are the jobs' own, so that what's saved can still be read if a job is dropped.
data Rides { moves: Map<Text, List<Move>> = Map(), cut_short: List<Text> = [] }
Rides is Json { is_saved = true }

// Each tab keeps its own, so that a ride in one never replaces a ride in another. Here,
// `cut_short` is as the page found it.
var rides = json.try_decode<Rides>(Storage.get(:session, rides_item) else "") else Rides {}

pub fn moves_for(job: Job) -> List<Move> { @rides.moves.get(job.key()) else [] }

pub fn leave(job: Job, take moves: List<Move>) {
  // The foreman's ride is never kept as the player's, and no ride is kept under another job.
  proved require game.mode is not :welcome | :watching
  proved require job == game.job

  @rides.moves[job.key()] = moves
}

pub fn keep_only(jobs: [Job]) {
  keys = jobs.map(job => job.key())
  @rides.moves.retain((key, _) => keys.has(key))
}

// Where the player is, which a reload goes back to. A new tab has no job's key.
pub data Place { job_key: Text?, layout: Layout, is_laying_out: Bool }

// This is as the page found it.
pub var last_place = Place {
  job_key: Storage.get(:session, open_job_item),
  layout: json.try_decode<Layout>(Storage.get(:session, layout_item) else "") else Layout {},
  is_laying_out: Storage.get(:session, laying_out_item) == "true",
}

fn store_place(place: Place) -> Bool {
  Storage.set(:session, open_job_item, place.job_key)
    and Storage.set(:session, layout_item, json.encode(place.layout))
    and Storage.set(:session, laying_out_item, "{place.is_laying_out}")
}

// A cut frees this many more characters than the rides need, for the place and for the list of
// those that were cut. It's doubled until that's enough.
const first_margin = 256

// This is not a slot, since a claim can't tell which area a slot writes to. It cuts only a copy.
pub fn save(place: Place?) {
  // The records are in another area, so this can't change them.
  claim before Storage.set(area, _, _) { area == :session }

  // The open job's ride is parked before each save, even if it has no moves. So with no rides, the
  // tab is still on its welcome, and has no place to save either, nor any loss to warn of.
  if @rides.moves.is_empty() { return }
  whole = json.encode(Rides { moves: @rides.moves, cut_short: [] })
  if store(whole, place) { return }
  excess = whole.size - room_for_rides(whole.size)
  var margin = first_margin
  loop {
    length = length_to_free(@rides.moves, excess + margin)
    var moves = copy @rides.moves
    cut_short = cut_to(edit moves, length)
    if store(json.encode(Rides { moves, cut_short }), place) { return }
    if length == 0 { break }
    margin *= 2
  }

  toasts.show("This browser couldn't save your rides, so a reload would set them back.")
}

// The rides go first, since their last copy may have the room that the place needs.
fn store(encoded_rides: Str, place: Place?) -> Bool {
  if not Storage.set(:session, rides_item, encoded_rides) { return false }
  store_place(place else return true)
}

// How many characters the rides can have, to within about the first margin. A browser doesn't say,
// so this pads their last copy with ever fewer spaces, which leaves it readable. That's far quicker
// than trying the rides themselves at many lengths.
fn room_for_rides(most: Size) -> Size {
  var saved = Storage.get(:session, rides_item) else "", spaces = most
  while 2 * spaces >= first_margin {
    padded = saved + " ".repeat(spaces)
    if Storage.set(:session, rides_item, padded) { saved = padded }
    spaces /= 2
  }

  saved.size
}

// Names the jobs whose rides the last save cut short. It stays up, since the tab may not be in
// view.
pub fn tell_of_cuts(jobs: [Job]) {
  names = jobs.filter(job => @rides.cut_short.has(job.key())).map(job => "“{job.title()}”")
  last = names.last() else return
  cut = if names.size == 1 {
    "Your ride on {last} was cut short"
  } else {
    "Your rides on {names[..names.size - 1].join(", ")} and {last} were cut short"
  }

  toasts.show("{cut}, since this tab had no room to save it all.", kind: :warning, duration: 0s)
}
