// The bicycle from the side, with each tire's ribs laid flat as rings, so that all its paint shows.
import browser
import math { pi, tau }
import ../bicycle { Bicycle }
import ../tire { rib_count, sector_count }
import ../vector { Vector, polar, xy }
import ../wheel { Wheel }
import ./cyclist { angle_of, frame_color, opacity_of }
import ./pen { Pen, disc, line, slab }

// The canvas has two pixels for each of these units.
pub const width = 270.0
pub const height = 132.0

const radius = 50.0
const ring_width = 3.6
const rear_hub = xy(60, 72)
const front_hub = xy(210, 72)

pub fn draw_side_view(pen: Pen, bicycle: Bicycle, is_skidding: Bool) {
  pen.set_transform(2, 0, 0, 2, 0, 0)
  slab(pen, "#2b2f3a", xy(width, height) / 2.0, width, height)
  slab(pen, "#596070", xy(width / 2.0, rear_hub.y + radius + 6.0), width, 10)
  draw_wheel(pen, bicycle.rear, rear_hub)
  draw_wheel(pen, bicycle.front, front_hub)
  draw_frame(pen)
  if is_skidding { draw_sparks(pen, rear_hub + xy(0, radius)) }
}

fn draw_wheel(pen: Pen, wheel: Wheel, hub: Vector) {
  disc(pen, "#596070", hub, radius + 1.0)
  disc(pen, "#14161c", hub, radius)
  disc(pen, "#8992a3", hub, radius - ring_width * F64(rib_count))
  disc(pen, "#2b2f3a", hub, radius - ring_width * F64(rib_count) - 2.0)
  for sector in 0..sector_count {
    angle = pi / 2.0 + angle_of(sector, wheel)
    if sector % 6 == 0 { line(pen, "#8992a3", 0.7, [hub, hub + polar(angle, 34)]) }
    for rib in 0..rib_count {
      load = wheel.tire.patches[sector * rib_count + rib] else continue
      pen.global_alpha = opacity_of(load.amount)
      draw_patch(pen, load.color.css, hub, radius - ring_width * (F64(rib) + 0.5), angle)
    }

    pen.global_alpha = 1
  }
}

fn draw_patch(pen: Pen, color: Str, hub: Vector, distance: F64, angle: F64) {
  reach = 0.52 * tau / F64(sector_count)
  pen.stroke_style = color
  pen.line_width = ring_width
  pen.line_cap = :butt
  pen.begin_path()
  pen.arc(hub.x, hub.y, distance, angle - reach, angle + reach)
  pen.stroke()
}

fn draw_frame(pen: Pen) {
  (crank, seat, head) = (xy(126, 80), xy(110, 26), xy(186, 22))
  line(pen, "#dfe4ea", 3, [seat, xy(106, 13)])
  line(pen, "#dfe4ea", 3, [head, xy(181, 9), xy(168, 8)])
  line(pen, frame_color, 3.5, [seat, rear_hub, crank, seat, head, crank])
  line(pen, frame_color, 3.5, [head, front_hub])
  line(pen, "#b57c4a", 5, [xy(97, 11), xy(117, 12)])
  for (at, size) in [(crank, 7.0), (rear_hub, 3.5), (front_hub, 3.5)] {
    disc(pen, "#dfe4ea", at, size)
  }
}

fn draw_sparks(pen: Pen, at: Vector) {
  for angle in [0.02, 0.14, 0.28] {
    line(pen, "#ff8a2b", 2, [at + polar(pi + angle, 32), at + polar(pi + angle, 52)])
  }
}
