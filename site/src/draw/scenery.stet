// The asphalt, and the sidewalk round it. Nothing here affects a ride.
import browser
import math { pi, tau }
import random { Rng }
import ../camera { picture_height, picture_width, sidewalk }
import ../square { height, width }
import ../vector { Vector, polar, xy }
import ./pen { Pen, disc, line, placed, slab, trace_path }

const shadow = "rgb(30 26 40 / 0.22)"
const shadow_offset = xy(4, 5)
const street_width = 84.0
const middle = xy(width, height) / 2.0

// The street that needs its markings has just been resurfaced, so it's darker than the rest.
pub fn draw_scenery(pen: Pen, street: [Vector]) {
  // The seed is fixed, so that the square looks the same every time.
  var rng = random.new(7)
  draw_sidewalk(pen, edit rng)
  draw_asphalt(pen, street, edit rng)
  for x in [150.0, 810.0] { draw_bench(pen, xy(x, -26), 0) }
  for x in [370.0, 590.0] { draw_bench(pen, xy(x, height + 26.0), pi) }
  draw_bench(pen, xy(-26, 280), -pi / 2.0)
  for i, color in ["#d9534a", "#2f8f83", "#e9a820"] {
    draw_awning(pen, xy(370.0 + 110.0 * F64(i), -34), color)
  }

  for y in [215.0, 280.0, 345.0] { draw_parasol(pen, xy(width + 27.0, y)) }
  for x in [-20.0, 250.0, 710.0, width + 20.0] {
    for y in [-28.0, height + 28.0] { draw_tree(pen, xy(x, y), edit rng) }
  }

  for y in [150.0, 410.0] { draw_tree(pen, xy(-30, y), edit rng) }
  for x in [100.0, 480.0, 860.0] { draw_tree(pen, xy(x, height + 32.0), edit rng) }
}

fn draw_sidewalk(pen: Pen, edit rng: Rng) {
  slab(pen, "#c4b8a2", middle, picture_width + 2.0, picture_height + 2.0)
  for row in 0..28 {
    for column in 0..44 {
      corner = xy(F64(column), F64(row)) * 24.0 - xy(sidewalk, sidewalk)
      pen.fill_style = "hsl(39 32% {78 + rng.below(5)}%)"
      pen.fill_rect(corner.x + 0.5, corner.y + 0.5, 23, 23)
    }
  }

  slab(pen, "#a79e8e", middle, width + 14.0, height + 14.0, rounding: 21)
  slab(pen, "#ece6d8", middle, width + 12.0, height + 12.0, rounding: 20)
}

fn draw_asphalt(pen: Pen, street: [Vector], edit rng: Rng) {
  pen.save()
  slab(pen, "#3f4451", middle, width, height, rounding: 14)
  pen.clip()
  for _ in 0..14 {
    place = xy(rng.float() * width, rng.float() * height)
    wear = pen.create_radial_gradient(place.x, place.y, 0, place.x, place.y, 220)
    wear.add_color_stop(0, "rgb(190 200 230 / 0.03)")
    wear.add_color_stop(1, "rgb(190 200 230 / 0)")
    pen.fill_style = wear
    pen.fill_rect(place.x - 220.0, place.y - 220.0, 440, 440)
  }

  line(pen, "#343945", street_width + 7.0, street)
  line(pen, "#262a33", street_width, street)
  for grit in ["rgb(255 255 255 / 0.06)", "rgb(0 0 0 / 0.16)"] {
    pen.fill_style = grit
    for _ in 0..4000 {
      pen.fill_rect(rng.float() * width, rng.float() * height, 1.3, 1.3)
    }
  }

  for place in [xy(86, 486), xy(884, 62)] { draw_manhole(pen, place) }
  pen.restore()
}

fn draw_manhole(pen: Pen, at: Vector) {
  disc(pen, "#30343f", at, 17)
  disc(pen, "#525866", at, 14.5)
  for (y, reach) in [(-9.0, 6.0), (-4.5, 10.0), (0.0, 11.0), (4.5, 10.0), (9.0, 6.0)] {
    line(pen, "#393d49", 1.8, [at + xy(-reach, y), at + xy(reach, y)])
  }
}

fn draw_bench(pen: Pen, at: Vector, angle: F64) {
  placed(
    pen,
    at + shadow_offset / 2.0,
    angle,
    () => slab(pen, shadow, xy(0, 0), 50, 17, rounding: 2),
  )
  placed(pen, at, angle, () => {
    for x in [-19.0, 19.0] { slab(pen, "#3d3a38", xy(x, 0), 3, 18) }
    slab(pen, "#8a5a35", xy(0, -6), 50, 4, rounding: 1)
    for y in [-1.0, 3.0, 7.0] { slab(pen, "#b57c4a", xy(0, y), 50, 3.2, rounding: 1) }
  })
}

fn draw_awning(pen: Pen, at: Vector, color: Str) {
  slab(pen, shadow, at + shadow_offset, 90, 34, rounding: 4)
  for stripe in 0..9 {
    cloth = if stripe % 2 == 0 { color } else { "#fbf6ea" }
    slab(pen, cloth, at + xy(10.0 * F64(stripe - 4), 0), 10, 36, rounding: 5)
  }
}

fn draw_parasol(pen: Pen, at: Vector) {
  disc(pen, shadow, at + shadow_offset, 20)
  for panel in 0..8 {
    (from, to) = (tau * F64(panel) / 8.0, tau * F64(panel + 1) / 8.0)
    pen.fill_style = if panel % 2 == 0 { "#d9534a" } else { "#fbf6ea" }
    trace_path(pen, [at, at + polar(from, 21), at + polar(to, 21)])
    pen.fill()
  }

  disc(pen, "#6b4a32", at, 2)
}

// Each layer of leaves is smaller and lighter than the last, and nearer to the sun.
fn draw_tree(pen: Pen, at: Vector, edit rng: Rng) {
  disc(pen, shadow, at + shadow_offset * 1.4, 30)
  for layer, leaves in ["#356b45", "#488552", "#66a25e", "#8dbd70"] {
    (center, size) = (at - xy(2, 2.5) * F64(layer), 1.0 - 0.23 * F64(layer))
    disc(pen, leaves, center, 18.0 * size)
    for clump in 0..9 {
      offset = polar(tau * (F64(clump) + rng.float() * 0.6) / 9.0, 19.0 * size)
      disc(pen, leaves, center + offset, (9.0 + 4.0 * rng.float()) * size)
    }
  }
}
