// The forecast: a faint line for each wheel, and a pair of rails where the next dashes will fall.
import browser
import math { tau }
import ../forecast { Forecast }
import ../leading { lead_gap }
import ../puddle_layout { RoundPuddle }
import ../tire { rib_count }
import ../vector { Vector }
import ../wheel { Mark }
import ./cyclist { frame_color }
import ./pen { Pen, disc, line }

pub fn draw_forecast(pen: Pen, forecast: Forecast) {
  draw_track(pen, forecast.rear_track, frame_color)
  draw_track(pen, forecast.front_track, "#ffffff")
  for mark in forecast.marks { draw_rail(pen, mark) }
}

// The rails stand a little outside the tire, so that a guide shows between them.
fn draw_rail(pen: Pen, mark: Mark) {
  rib = mark.patch % rib_count
  if 0 < rib < rib_count - 1 { return }
  at = mark.at + mark.along.across() * (if rib == 0 { -4.5 } else { 4.5 })
  line(pen, mark.dab.color.css, 2, [at - mark.along, at + mark.along])
}

// The line fades out toward its far end.
fn draw_track(pen: Pen, track: [Vector], color: Str) {
  pieces = 8
  for piece in 0..pieces {
    (from, to) = ((track.size - 1) * piece / pieces, (track.size - 1) * (piece + 1) / pieces)
    pen.global_alpha = 0.4 * F64(pieces - piece) / F64(pieces)
    line(pen, color, 1, track[from..=to])
  }

  pen.global_alpha = 1
}

// Marks the place that the pointer is leading the bicycle to.
pub fn draw_lead(pen: Pen, place: Vector) {
  disc(pen, "rgb(255 255 255 / 0.14)", place, lead_gap)
  disc(pen, frame_color, place, 2)
}

// Rings the puddle that's selected in the workshop.
pub fn draw_selection(pen: Pen, puddle: RoundPuddle) {
  pen.save()
  pen.stroke_style = frame_color
  pen.line_width = 3
  pen.line_cap = :butt
  pen.set_line_dash([8, 5])
  pen.begin_path()
  pen.arc(puddle.center().x, puddle.center().y, puddle.radius() * 1.07 + 5.0, 0, tau)
  pen.stroke()
  pen.restore()
}
