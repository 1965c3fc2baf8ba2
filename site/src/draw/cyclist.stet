// The bicycle and its rider, seen from above.
import browser
import math { tau }
import ../bicycle { Bicycle, Pose, wheelbase }
import ../paint { full_load }
import ../tire { rib_count, sector_count }
import ../vector { Vector, polar, xy }
import ../wheel { Sector, Wheel, circumference, patch_width, rib_offset, tire_width }
import ./pen { Pen, disc, line, oval, placed, slab }

const wheel_radius = circumference / tau
pub const frame_color = "#35d0b0"
const vest_color = "#ff8a2b"
const skin_color = "#d9a07a"

// `stroke` is the angle of the pedals.
pub fn draw_cyclist(pen: Pen, bicycle: Bicycle, pose: Pose, stroke: F64) {
  draw_shadow(pen, pose)
  placed(pen, pose.rear, pose.frame_angle(), () => draw_wheel(pen, bicycle.rear))
  placed(pen, pose.front, pose.heading, () => draw_wheel(pen, bicycle.front))
  placed(pen, pose.rear, pose.frame_angle(), () => {
    steering = pose.heading - pose.frame_angle()
    stem = xy(wheelbase, 0) - polar(steering, 5)
    grip = polar(steering, 14).across()
    line(pen, frame_color, 3, [xy(6, 0), stem])
    for side in [-1.0, 1.0] {
      line(pen, frame_color, 2, [xy(0, 7.5 * side), xy(15, 6.0 * side)])
    }

    line(pen, "#dfe4ea", 2.4, [stem - grip, stem + grip])
    draw_rider(pen, stem, grip, stroke)
  })
}

// Puffs of dust drift back from the locked wheel.
pub fn draw_skid(pen: Pen, pose: Pose, move_count: Int) {
  placed(pen, pose.rear, pose.frame_angle(), () => {
    for puff in 0..8 {
      age = F64((move_count + 2 * puff) % 16) / 16.0
      side = if puff % 2 == 0 { 1.0 } else { -1.0 }
      place = xy(-6.0 - 30.0 * age, side * (6.0 + 9.0 * age))
      disc(pen, "rgb(215 220 230 / {0.4 * (1.0 - age)})", place, 3.0 + 5.0 * age)
    }
  })
}

fn draw_shadow(pen: Pen, pose: Pose) {
  offset = xy(3, 4)
  ends = [pose.rear - polar(pose.frame_angle(), 9), pose.front, pose.front + polar(pose.heading, 9)]
  line(pen, "rgb(10 12 20 / 0.3)", tire_width, ends.map(point => point + offset))
  disc(pen, "rgb(10 12 20 / 0.22)", (pose.front + pose.rear) / 2.0 + offset * 1.8, 13)
}

// How far a sector has been carried back and up from the ground, as an angle.
pub fn angle_of(sector: Sector, wheel: Wheel) -> F64 {
  tau * F64(wheel.sector - sector) / F64(sector_count)
}

pub fn opacity_of(load: Int) -> F64 { 0.3 + 0.7 * F64(load) / F64(full_load) }

// Only the top half of the tread shows from above.
fn draw_wheel(pen: Pen, wheel: Wheel) {
  slab(pen, "#8992a3", xy(0, 0), 2.0 * wheel_radius + 1.6, tire_width + 1.6, rounding: 5)
  slab(pen, "#14161c", xy(0, 0), 2.0 * wheel_radius, tire_width, rounding: 4)
  for sector in 0..sector_count {
    angle = angle_of(sector, wheel)
    if angle.cos() > -0.3 { continue }
    (x, length) = (-wheel_radius * angle.sin(), -2.3 * angle.cos())
    if sector % 3 == 0 {
      slab(pen, "#363b47", xy(x, 0), length * 0.7, tire_width - 2.0)
    }

    for rib in 0..rib_count {
      load = wheel.tire.patches[sector * rib_count + rib] else continue
      pen.global_alpha = opacity_of(load.amount)
      slab(pen, load.color.css, xy(x, rib_offset(rib)), length, patch_width)
    }

    pen.global_alpha = 1
  }
}

fn draw_rider(pen: Pen, stem: Vector, grip: Vector, stroke: F64) {
  for side in [-1.0, 1.0] {
    knee = xy(27.0 + 5.0 * side * stroke.sin(), 8.5 * side)
    line(pen, "#4a6fb5", 5.5, [xy(14, 4.0 * side), knee])
    hand = stem + grip * (0.85 * side)
    line(pen, skin_color, 3.4, [xy(25, 9.0 * side), (hand + xy(25, 16.0 * side)) / 2.0, hand])
  }

  oval(pen, vest_color, xy(18, 0), 8, 8)
  oval(pen, vest_color, xy(23, 0), 6.5, 11.5)
  for y in [-5.0, 5.0] {
    line(pen, "#fff3d6", 1.8, [xy(13, y * 0.8), xy(26, y * 1.3)])
  }

  oval(pen, "rgb(0 0 0 / 0.18)", xy(27, 1), 7, 6)
  oval(pen, "#fbf6ea", xy(28, 0), 7, 5.6)
  line(pen, frame_color, 2, [xy(23, 0), xy(33, 0)])
}
