// A move that's rounded to fit in two bytes, so that a link can hold a whole ride.
import math { tau }
import ./bicycle { Move }
import ./vector { turn_between }

const directions = 32_768

// This is twice a direction, counted clockwise from west, and 1 more in a skid.
pub type Step = Int where 0 <= it < 65_536

pub fn step_nearest(move: Move) -> Step {
  from_east = (turn_between(0, move.heading) / tau * F64(directions)).round()
  direction = (from_east.to_int() else panic("it's within a circle")) + directions / 2
  2 * direction.floor_mod(directions) + Int(move.is_skidding)
}

pub fn move_of(step: Step) -> Move {
  Move {
    heading: F64(step / 2 - directions / 2) * tau / F64(directions),
    is_skidding: step % 2 == 1,
  }
}

pub fn rounded(move: Move) -> Move { move_of(step_nearest(move)) }

expect rounded(Move { heading: -1e-8 }) == Move { heading: 0 }

test "rounding leaves every step's move as it is" {
  for step in 0..65_536 { expect step_nearest(move_of(step)) == step }
}

test "rounding keeps a skid, and turns a move by under a hundredth of a degree" (
  turn: i16,
  is_skidding: Bool,
) {
  move = Move { heading: F64(turn) / 5000.0, is_skidding }
  expect turn_between(move.heading, rounded(move).heading).abs().to_degrees() < 0.01
  expect rounded(move).is_skidding == is_skidding
}
