// How the bicycle gets to the place where a pointer is held. This is the whole rule:
//
// - It turns toward the place, as far as the handlebars go, and stops `lead_gap` short of it.
// - It goes the long way round if the curb would block the short way. It doesn't for a place that's
//   inside its tightest turn, or at or beyond the curb that blocks it, since that wouldn't help.
// - It can't reach a place that's inside its tightest turn. It goes round until it's abreast of the
//   place, or until it would only rock over it at the curb, and stops there.
// - Wherever it's going, it stops if the curb stops it.
//
// `heading_for` gives the way, and `stops_short_of` says when to give up. The speed is the rider's.
import math { pi }
import ./bicycle { Pose, full_lock, wheelbase }
import ./square
import ./vector { Vector, polar, turn_between }
import ./wheel { patch_length, tire_width }

pub const lead_gap = 8.0

// The radius of the front wheel's circle, at full lock.
const tightest_radius = wheelbase / full_lock.sin()

// The way to steer for a place. There's none if it's so close that the least wobble would swing the
// wheel.
pub fn heading_for(place: Vector, pose: Pose) -> F64? {
  offset = place - pose.front
  if offset.length() <= lead_gap { return none }
  if not goes_long_way_to(place, pose) { return offset.angle() }
  pose.frame_angle() - turn_toward(place, pose).sign() * full_lock
}

// Whether the bicycle is as near as it will get to a place that the wheel can't be pointed at.
pub fn stops_short_of(place: Vector, pose: Pose) -> Bool {
  turn_toward(place, pose).abs() > full_lock
    and (is_abreast_of(place, pose) or would_rock_over(place, pose))
}

// Where the tightest turn is close to a curb, this tries the short way, a move at a time.
fn goes_long_way_to(place: Vector, from: Pose) -> Bool {
  center = from.front + way_to_center(place, from) * tightest_radius
  is_clear = square.keep_inside(center, tightest_radius + tire_width) == center
  if is_clear or (place - center).length() < tightest_radius { return false }
  var pose = copy from
  loop {
    turn = turn_toward(place, pose)
    if turn.abs() <= full_lock or stops_short_of(place, pose) { return false }
    heading = pose.frame_angle() + turn.sign() * full_lock
    next = pose.moved(heading)

    // A slide along the curb can swing the frame the wrong way.
    swing = turn_between(pose.frame_angle(), next.frame_angle())
    if pose.is_stopped_by_curb(heading) or swing * turn <= 0.0 {
      return not is_behind_curb(place, pose.steered(heading))
    }

    pose = next
  }
}

// Whether a place is at or beyond the curb that the front wheel is pushing at.
fn is_behind_curb(place: Vector, pose: Pose) -> Bool {
  outward = pose.front + polar(pose.heading, patch_length) - pose.rolled(patch_length).front
  (place - square.keep_inside(place, 0)).dot(outward) > 0.0
    or (square.keep_inside(place, tire_width) - pose.front).length() <= lead_gap
}

// Whether a place is by the line from the front wheel to the center of its tightest turn. That line
// passes every place inside the turn in one lap, so none is circled for ever.
fn is_abreast_of(place: Vector, pose: Pose) -> Bool {
  (offset, inward) = (place - pose.front, way_to_center(place, pose))
  (offset - inward * offset.dot(inward).clamp(0.0, tightest_radius)).length() <= lead_gap
}

// Against the curb, the bicycle can't ride off a place that's under its frame, and would only swing
// across it and back.
fn would_rock_over(place: Vector, pose: Pose) -> Bool {
  next = pose.moved((place - pose.front).angle())
  (turn, swing) = (turn_toward(place, pose), turn_between(pose.frame_angle(), next.frame_angle()))
  is_at_curb(next) and swing * turn > 0.0 and turn_toward(place, next) * turn < 0.0
}

// The curb holds the wheel at exactly a tire's width, which still counts as inside that gap. So
// this asks for a hair more.
fn is_at_curb(pose: Pose) -> Bool {
  square.keep_inside(pose.front, tire_width + 1e-9) != pose.front
}

// How far round from the frame a place is, as the front wheel sees it.
fn turn_toward(place: Vector, pose: Pose) -> F64 {
  turn_between(pose.frame_angle(), (place - pose.front).angle())
}

// The way from the front wheel to the center of its tightest turn toward a place.
fn way_to_center(place: Vector, pose: Pose) -> Vector {
  polar(pose.frame_angle() + turn_toward(place, pose).sign() * (full_lock + pi / 2.0), 1)
}
