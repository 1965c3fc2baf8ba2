// The rider turns what the player is pressing, and the time that passes, into moves.
import math { pi }
import ./bicycle { Move, Pose, full_lock, wheelbase }
import ./square
import ./vector { Vector, polar, turn_between }
import ./wheel { patch_length, tire_width }

// Speeds are in the square's units a second, and turns are in radians a second.
pub const top_speed = 105.0
pub const slow_speed = 36.0
const speeding_up = 240.0
const braking = 900.0
const gentlest_turn = 0.3
const sharpest_turn = 2.0
const straightening = 0.14

// A turn takes this many seconds to reach its sharpest, so that a tap is a small correction.
const turn_build_up = 0.5

// A heading this close to north, south, east or west is gently straightened.
const nearly_straight = 0.07

// The bicycle stops this far short of a pointer that's leading it.
pub const lead_gap = 8.0

// The radius of the front wheel's circle, at full lock.
const tightest_radius = wheelbase / full_lock.sin()

pub data Controls {
  // This is -1 for left, 1 for right, and otherwise 0.
  turn: F64 = 0.0,
  is_pedaling: Bool = false,
  is_creeping: Bool = false,
  is_skidding: Bool = false,
  // The place that the pointer is leading the front wheel to.
  lead: Vector? = none,
}

pub type Rider {
  pub readonly heading: F64,
  // The bicycle has gone this far toward its next move.
  pub readonly extra_distance: F64 = 0.0,
  speed: F64 = 0.0,
  seconds_turning: F64 = 0.0,
}

pub fn Rider.new(pose: Pose) -> Rider { Rider { heading: pose.heading } }

// The moves to make in the next moment, from a pose.
pub fn Rider.ride_for(edit self, seconds: F64, controls: Controls, pose: Pose) -> List<Move> {
  @steer(seconds, controls, pose)
  change = wanted_speed(controls, pose) - @speed
  @speed += change.clamp(-braking * seconds, speeding_up * seconds)
  @extra_distance += @speed * seconds

  var moves = List<Move>(), reached = copy pose
  while @extra_distance >= patch_length {
    if controls.is_as_near_as_it_gets(reached) {
      (@speed, @extra_distance) = (0.0, 0.0)
      break
    }

    @extra_distance -= patch_length

    // Pushing at the curb isn't a move, or Undo would have to take back a lot of standing still.
    if is_stopped_by_curb(reached, @heading) { continue }
    reached = reached.steered(@heading).rolled(patch_length)
    moves.push(Move { heading: @heading, is_skidding: controls.is_skidding })
  }

  moves
}

pub fn is_stopped_by_curb(pose: Pose, heading: F64) -> Bool {
  (pose.steered(heading).rolled(patch_length).front - pose.front).length() < patch_length / 4.0
}

// A place that's inside the tightest turn can't be reached, and would be circled for ever. This is
// whether it's on that turn's radius to the front wheel, which passes all such places in one lap.
pub fn is_abreast_of(place: Vector, pose: Pose) -> Bool {
  if turn_toward(place, pose).abs() <= full_lock { return false }
  (offset, inward) = (place - pose.front, way_to_center(place, pose))
  (offset - inward * offset.dot(inward).clamp(0.0, tightest_radius)).length() <= lead_gap
    or would_rock_over(place, pose)
}

// Against the curb, the bicycle can't ride off a place that's under its frame, and would only swing
// across it and back.
fn would_rock_over(place: Vector, pose: Pose) -> Bool {
  next = pose.steered((place - pose.front).angle()).rolled(patch_length)
  (turn, swing) = (turn_toward(place, pose), turn_between(pose.frame_angle(), next.frame_angle()))
  is_at_curb = square.keep_inside(next.front, tire_width + 1e-9) != next.front
  is_at_curb and swing * turn > 0.0 and turn_toward(place, next) * turn < 0.0
}

// A skid or a slow pedal goes on for as long as it's held, wherever the pointer is.
fn Controls.is_as_near_as_it_gets(self, pose: Pose) -> Bool {
  not @is_skidding and not @is_creeping and @lead is some(place) and is_abreast_of(place, pose)
}

fn wanted_speed(controls: Controls, pose: Pose) -> F64 {
  if controls.is_skidding or controls.is_creeping { return slow_speed }
  if controls.is_as_near_as_it_gets(pose) { return 0.0 }
  if controls.lead is some(place) {
    return (2.5 * ((place - pose.front).length() - lead_gap)).clamp(0.0, top_speed)
  }

  if controls.is_pedaling { top_speed } else { 0.0 }
}

fn Rider.steer(edit self, seconds: F64, controls: Controls, pose: Pose) {
  @seconds_turning = if controls.turn == 0.0 { 0.0 } else { @seconds_turning + seconds }
  if controls.lead is some(place) {
    @heading = heading_for(place, pose) else @heading
  } else if controls.turn != 0.0 {
    sharpness = min(@seconds_turning / turn_build_up, 1.0)
    rate = gentlest_turn + (sharpest_turn - gentlest_turn) * sharpness
    @heading += controls.turn * rate * seconds
  } else if @speed > 0.0 {
    most = straightening * seconds
    @heading += turn_to_straighten(@heading).clamp(-most, most)
  }

  @heading = pose.steered(@heading).heading
}

// How far a heading will turn by itself, if the bicycle is ridden on without steering.
pub fn turn_to_straighten(heading: F64) -> F64 {
  error = turn_between(heading, (heading / (pi / 2.0)).round() * pi / 2.0)
  if error.abs() < nearly_straight { error } else { 0.0 }
}

// The way to steer for a place, which is the long way round if the curb blocks the short one.
// There's none if it's so close that the least wobble would swing the wheel.
pub fn heading_for(place: Vector, pose: Pose) -> F64? {
  offset = place - pose.front
  if offset.length() <= lead_gap { return none }
  if not is_turn_blocked(place, pose) { return offset.angle() }
  pose.frame_angle() - turn_toward(place, pose).sign() * full_lock
}

// Whether the curb would keep the bicycle from turning toward a place. This tries the turn.
fn is_turn_blocked(place: Vector, from: Pose) -> Bool {
  center = from.front + way_to_center(place, from) * tightest_radius
  is_clear = square.keep_inside(center, tightest_radius + tire_width) == center
  if is_clear or (place - center).length() < tightest_radius { return false }
  var pose = copy from
  loop {
    turn = turn_toward(place, pose)
    if turn.abs() <= full_lock or is_abreast_of(place, pose) { return false }
    heading = pose.frame_angle() + turn.sign() * full_lock
    next = pose.steered(heading).rolled(patch_length)

    // A slide along the curb can swing the frame the wrong way.
    swing = turn_between(pose.frame_angle(), next.frame_angle())
    if is_stopped_by_curb(pose, heading) or swing * turn <= 0.0 {
      return not is_behind_curb(place, pose.steered(heading))
    }

    pose = next
  }
}

// Whether a place is at or beyond the curb that the front wheel is pushing at.
fn is_behind_curb(place: Vector, pose: Pose) -> Bool {
  outward = pose.front + polar(pose.heading, patch_length) - pose.rolled(patch_length).front
  (place - square.keep_inside(place, 0)).dot(outward) > 0.0
    or (square.keep_inside(place, tire_width) - pose.front).length() <= lead_gap
}

// How far round from the frame a place is, as the front wheel sees it.
fn turn_toward(place: Vector, pose: Pose) -> F64 {
  turn_between(pose.frame_angle(), (place - pose.front).angle())
}

// The way from the front wheel to the center of its tightest turn toward a place.
fn way_to_center(place: Vector, pose: Pose) -> Vector {
  polar(pose.frame_angle() + turn_toward(place, pose).sign() * (full_lock + pi / 2.0), 1)
}
