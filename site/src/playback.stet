// Hands out a list of moves as time passes.
import ./bicycle { Move }
import ./rider { slow_speed }
import ./wheel { patch_length }

pub type Playback {
  moves: List<Move>,
  speed: F64,
  played: Size = 0,
  // The bicycle has gone this far toward its next move.
  pub readonly extra_distance: F64 = 0.0,
}

pub fn Playback.new(take moves: List<Move>, speed: F64) -> Playback { Playback { moves, speed } }

pub fn Playback.next(self) -> Move? { @moves.get(@played) }

pub fn Playback.is_skidding(self) -> Bool { @next()?.is_skidding else false }

// The moves to make in the next moment. A skid is played slowly enough to see.
pub fn Playback.play_for(edit self, seconds: F64) -> List<Move> {
  @extra_distance += seconds * (if @is_skidding() { slow_speed } else { @speed })
  var due = List<Move>()
  while @extra_distance >= patch_length and @next() is some(move) {
    due.push(move)
    @extra_distance -= patch_length
    @played += 1
  }

  if @next() is none { @extra_distance = 0.0 }
  due
}

test "each move is played once, in order" {
  moves = List.filled_by(7, i => Move { heading: F64(i) })
  var playback = Playback(moves, 10)
  expect playback.play_for(0.5) == moves[..2]
  expect playback.play_for(60) == moves[2..]
  expect playback.play_for(60).is_empty()
}
