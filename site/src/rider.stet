// The rider turns what the player is pressing, and the time that passes, into moves.
import math { pi }
import ./bicycle { Move, Pose }
import ./leading { heading_for, lead_gap, stops_short_of }
import ./vector { Vector, turn_between }
import ./wheel { patch_length }

// Speeds are in the square's units a second, and turns are in radians a second.
pub const top_speed = 105.0
pub const slow_speed = 36.0
const speeding_up = 240.0
const braking = 900.0
const gentlest_turn = 0.3
const sharpest_turn = 2.0
const straightening = 0.14

// A turn takes this many seconds to reach its sharpest, so that a tap is a small correction.
const turn_build_up = 0.5

// A heading this close to north, south, east or west is gently straightened.
const nearly_straight = 0.07

pub data Controls {
  // This is -1 for left, 1 for right, and otherwise 0.
  turn: F64 = 0.0,
  is_pedaling: Bool = false,
  is_creeping: Bool = false,
  is_skidding: Bool = false,
  // The place that the pointer is leading the front wheel to.
  lead: Vector? = none,
}

pub type Rider {
  pub readonly heading: F64,
  // The bicycle has gone this far toward its next move.
  pub readonly extra_distance: F64 = 0.0,
  speed: F64 = 0.0,
  seconds_turning: F64 = 0.0,
}

pub fn Rider.new(pose: Pose) -> Rider { Rider { heading: pose.heading } }

// The moves to make in the next moment, from a pose.
pub fn Rider.ride_for(edit self, seconds: F64, controls: Controls, pose: Pose) -> List<Move> {
  @steer(seconds, controls, pose)
  change = wanted_speed(controls, pose) - @speed
  @speed += change.clamp(-braking * seconds, speeding_up * seconds)
  @extra_distance += @speed * seconds

  var moves = List<Move>(), reached = copy pose
  while @extra_distance >= patch_length {
    if controls.is_as_near_as_it_gets(reached) {
      (@speed, @extra_distance) = (0.0, 0.0)
      break
    }

    @extra_distance -= patch_length

    // Pushing at the curb isn't a move, or Undo would have to take back a lot of standing still.
    if reached.is_stopped_by_curb(@heading) { continue }
    reached = reached.moved(@heading)
    moves.push(Move { heading: @heading, is_skidding: controls.is_skidding })
  }

  moves
}

// A skid or a slow pedal goes on for as long as it's held, wherever the pointer is.
fn Controls.is_as_near_as_it_gets(self, pose: Pose) -> Bool {
  not @is_skidding and not @is_creeping and @lead is some(place) and stops_short_of(place, pose)
}

fn wanted_speed(controls: Controls, pose: Pose) -> F64 {
  if controls.is_skidding or controls.is_creeping { return slow_speed }
  if controls.is_as_near_as_it_gets(pose) { return 0.0 }
  if controls.lead is some(place) {
    return (2.5 * ((place - pose.front).length() - lead_gap)).clamp(0.0, top_speed)
  }

  if controls.is_pedaling { top_speed } else { 0.0 }
}

fn Rider.steer(edit self, seconds: F64, controls: Controls, pose: Pose) {
  @seconds_turning = if controls.turn == 0.0 { 0.0 } else { @seconds_turning + seconds }
  if controls.lead is some(place) {
    @heading = heading_for(place, pose) else @heading
  } else if controls.turn != 0.0 {
    sharpness = min(@seconds_turning / turn_build_up, 1.0)
    rate = gentlest_turn + (sharpest_turn - gentlest_turn) * sharpness
    @heading += controls.turn * rate * seconds
  } else if @speed > 0.0 {
    most = straightening * seconds
    @heading += turn_to_straighten(@heading).clamp(-most, most)
  }

  @heading = pose.steered(@heading).heading
}

// How far a heading will turn by itself, if the bicycle is ridden on without steering.
pub fn turn_to_straighten(heading: F64) -> F64 {
  error = turn_between(heading, (heading / (pi / 2.0)).round() * pi / 2.0)
  if error.abs() < nearly_straight { error } else { 0.0 }
}
