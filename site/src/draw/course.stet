// The guides, puddles and chalked notes of a job.
import browser
import math { pi }
import ../camera { Camera }
import ../guide { Guide }
import ../jobs { Note }
import ../puddle { Puddle, water_css }
import ../vector { Vector, xy }
import ./pen { Pen, line, oval, placed, trace_path }

pub fn draw_guide(pen: Pen, guide: Guide) {
  pen.save()
  pen.begin_path()
  for outline in guide.outlines() {
    pen.move_to(outline[0].x, outline[0].y)
    for point in outline[1..] { pen.line_to(point.x, point.y) }
    pen.close_path()
  }

  pen.fill_style = guide.color.css
  pen.global_alpha = 0.15
  pen.fill()
  pen.stroke_style = guide.color.css
  pen.global_alpha = 0.85
  pen.line_width = 1.2
  pen.line_cap = :butt
  pen.set_line_dash([3, 2])
  pen.stroke()
  pen.restore()
}

pub fn draw_puddle(pen: Pen, puddle: Puddle) {
  pen.save()
  trace_path(pen, puddle.shore())
  pen.close_path()
  pen.stroke_style = "rgb(10 14 24 / 0.35)"
  pen.line_width = 4
  pen.stroke()
  pen.fill_style = puddle.paint?.css else water_css
  pen.fill()
  pen.clip()
  if puddle.paint is none { draw_ripples(pen, puddle) } else { draw_gloss(pen, puddle) }
  pen.restore()
}

// A dark rim and a highlight make the paint look wet. The pen's path is still the shore.
fn draw_gloss(pen: Pen, puddle: Puddle) {
  pen.stroke_style = "rgb(40 30 30 / 0.14)"
  pen.line_width = 6
  pen.stroke()
  (center, size) = (puddle.center, puddle.half_size * 0.6)
  pen.stroke_style = "rgb(255 255 255 / 0.85)"
  pen.line_width = 2.2
  pen.line_cap = :round
  pen.begin_path()
  pen.ellipse(center.x, center.y, size.x, size.y, 0, 1.08 * pi, 1.4 * pi)
  pen.stroke()
}

fn draw_ripples(pen: Pen, puddle: Puddle) {
  pen.stroke_style = "rgb(170 215 240 / 0.25)"
  pen.line_width = 3
  pen.stroke()
  (center, size) = (puddle.center, puddle.half_size)
  oval(pen, "rgb(170 215 240 / 0.07)", center - size * 0.15, size.x * 0.72, size.y * 0.62)
  pen.line_width = 1.2
  for place in [xy(-0.42, -0.25), xy(0.4, 0.3)] {
    ripple = center + xy(place.x * size.x, place.y * size.y)
    for radius in [4.0, 10.0, 18.0] {
      pen.stroke_style = "rgb(190 225 245 / {0.4 - radius / 60.0})"
      pen.begin_path()
      pen.arc(ripple.x, ripple.y, radius, 0, 2.0 * pi)
      pen.stroke()
    }
  }
}

// The words stay upright when the picture is turned.
pub fn draw_note(pen: Pen, note: Note, camera: Camera) {
  placed(pen, note.at, if camera.is_turned() { -pi / 2.0 } else { 0.0 }, () => {
    pen.font = "italic 600 17px system-ui, sans-serif"
    pen.text_align = if camera.is_turned() { :left } else { :center }
    pen.text_baseline = :middle
    pen.fill_style = "rgb(225 232 245 / 0.55)"
    pen.fill_text(note.text, 0, 0)
  })
}
