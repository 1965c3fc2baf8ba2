import random
import ./helpers/riding { Sighting, pose_after, ride_by }
import ./rider { Controls }
import ./town { center_line_start }
import ./vector { xy }

test "the front wheel follows the pointer, and stops just short of it" {
  pose = pose_after(Pose(xy(100, 300), 0), 8, Controls { lead: xy(400, 120) })
  expect (pose.front - xy(400, 120)).length().is_near(lead_gap, patch_length)
}

test "the pointer can lead the bicycle out of a corner" {
  cornered = pose_after(Pose(xy(100, 100), -0.75 * pi), 3, Controls { is_pedaling: true })
  expect cornered.front.length() < 20.0
  expect pose_after(cornered, 6, Controls { lead: xy(300, 280) }).front.x > 280.0
}

// Holds a pointer for a minute, with a tremble. Returns how far the frame turned in all, and the
// time of the last move that didn't bring it up to the pointer, since those can be very slow.
fn hold_pointer(from: Pose, place: Vector, tremble: F64, frames_a_second: Int) -> (F64, F64) {
  seen = ride_by(from, 60, frames_a_second, frame => {
    Controls { lead: place + polar(F64(frame), tremble) }
  })

  var turned = 0.0, last_moved = 0.0
  for at in 1..seen.size {
    Sighting { pose, seconds } = seen[at]
    turned += turn_between(seen[at - 1].pose.frame_angle(), pose.frame_angle())
    if (place - pose.front).length() > lead_gap + patch_length { last_moved = seconds }
  }

  (turned.abs(), last_moved)
}

test "a pointer that's held anywhere near the bicycle stops it within a lap, even if it trembles" {
  set_time_limit(120s)
  (tremble, rate) = each((0.0, 10), (0.0, 60), (1.0, 30))
  from = Pose(xy(480, 280), 0)
  for x in 360..=560 by 7 {
    for y in 280..=400 by 7 {
      (turned, last_moved) = hold_pointer(from, xy(F64(x), F64(y)), tremble, rate)
      expect turned < 2.0 * pi and last_moved < 10.0
    }
  }
}

test "by the curb too, a held pointer stops the bicycle within a lap" (
  at: (u8, u8),
  turn: i8,
  pointer: (u8, u8),
) {
  from = Pose(xy(12.0 + F64(at.0) / 2.0, 12.0 + F64(at.1) / 2.0), F64(turn) / 40.0)
  (turned, last_moved) = hold_pointer(from, xy(F64(pointer.0), F64(pointer.1)) - xy(48, 48), 0, 20)

  // A pointer on the sidewalk can slide it along a whole side of the square, which takes 25
  // seconds.
  expect turned < 2.0 * pi and last_moved < 30.0
}

test "a pointer that's behind the bicycle, but outside its tightest turn, is still reached" {
  place = xy(380, 310)
  pose = pose_after(Pose(xy(480, 280), 0), 10, Controls { lead: place })
  expect (pose.front - place).length().is_near(lead_gap, patch_length)
}

// Holds the pointer at a place until the bicycle has stopped.
fn led_to(from: Pose, place: Vector, frames_a_second: Int = 60) -> Pose {
  pose_after(from, 30, Controls { lead: place }, frames_a_second: frames_a_second)
}

test "by the curb, the bicycle turns round and rides to a pointer on the open road" {
  (first, second) =
    each((xy(700, 540), xy(100, 540)), (xy(600, 550), xy(100, 520)), (xy(500, 10), xy(100, 20)))
  rate = each(10, 60, 144)
  by_curb = led_to(center_line_start, first, frames_a_second: rate)
  expect (led_to(by_curb, second, frames_a_second: rate).front - second).length() < 12.0
}

// Whether a place is inside the circle that the front wheel would ride, at full lock toward it.
fn is_too_close(place: Vector, pose: Pose) -> Bool {
  side = (pose.front - pose.rear).across().dot(place - pose.rear).sign()
  center = pose.rear + (pose.front - pose.rear).across() * (side / full_lock.tan())
  (place - center).length() < (pose.front - center).length()
}

// Each of these is near a curb, and most are near a corner, facing any way that leaves both wheels
// on the road.
fn pose_by_curb(edit rng: random.Rng) -> Pose {
  loop {
    pose = Pose(place_by_curb(edit rng, 12), 2.0 * pi * rng.float())
    if square.keep_inside(pose.rear, 0) == pose.rear { return pose }
  }
}

// A place that's at least a gap inside the curb, and is often just that.
fn place_by_curb(edit rng: random.Rng, gap: F64) -> Vector {
  reach = xy([30.0, 120.0, 480.0][rng.below(3)], [30.0, 120.0][rng.below(2)])
  near = xy(reach.x * rng.float(), reach.y * rng.float())
  place = if rng.below(2) == 0 { near } else { xy(near.y, near.x) }
  square.keep_inside(
    xy(
      if rng.below(2) == 0 { place.x } else { square.width - place.x },
      if rng.below(2) == 0 { place.y } else { square.height - place.y },
    ),
    gap,
  )
}

test "from any curb or corner, the bicycle reaches a pointer on the road, unless it's too close" {
  set_time_limit(120s)
  rate = each(10, 25, 60)
  var rng = random.new(u64(rate))
  for _ in 0..1500 {
    (from, place) = (pose_by_curb(edit rng), place_by_curb(edit rng, 0))
    end = led_to(from, place, frames_a_second: rate)
    is_reached = (end.front - square.keep_inside(place, 12)).length() < 12.0
    expect is_reached or is_too_close(place, end)
  }
}

test "from any curb or corner, a pointer that's beyond a curb stops the bicycle at one" {
  set_time_limit(120s)
  var rng = random.new(1)
  for _ in 0..1500 {
    (from, by_curb) = (pose_by_curb(edit rng), place_by_curb(edit rng, 0))
    place = by_curb + polar(2.0 * pi * rng.float(), 48)
    if square.keep_inside(place, 0) == place { continue }
    end = led_to(from, place, frames_a_second: 25)
    expect square.keep_inside(end.front, 12.5) != end.front or is_too_close(place, end)
    expect led_to(end, place, frames_a_second: 25) == end
  }
}

test "at the curb, a pointer that's held on the bicycle itself stops it" {
  (_, last_moved) = hold_pointer(Pose(xy(500, 548), 1.5), xy(496, 520), 0, 60)
  expect last_moved < 10.0
}

test "from any curb or corner, a pointer that's inside the tightest turn stops the bicycle" {
  set_time_limit(120s)
  rate = each(10, 25, 60)
  var rng = random.new(u64(rate))
  for _ in 0..1500 {
    from = pose_by_curb(edit rng)
    place = from.rear + polar(2.0 * pi * rng.float(), 40.0 * rng.float())
    expect hold_pointer(from, place, 0, rate).1 < 30.0
  }
}
