// The overhead print of a finished ride, with its score written underneath.
import browser
import ../camera { Camera, picture_height, picture_width }
import ../guide { cell_size }
import ../jobs { Job, Plan }
import ../ride { Ride }
import ../road { Road }
import ../score { Tally, stars_for }
import ../vector { xy }
import ./course { draw_puddle }
import ./marks { draw_mark }
import ./pen { Pen, blank, look_through, slab }
import ./scenery { draw_scenery }

const picture = Camera { width: picture_width * 1.5, height: picture_height * 1.5 }
const border = 36.0
const caption_height = 104.0

pub const width = picture.width + 2.0 * border
pub const height = picture.height + 2.0 * border + caption_height

// A longer title is squeezed, to leave room for the score.
const widest_headline = picture.width - 360.0

pub fn draw_poster(pen: Pen, job: Job, plan: Plan, ride: Ride, shows_faults: Bool) {
  // Every mark is drawn, oldest first, so that the color on top is the one that's scored.
  claim before draw_mark(_, mark) {
    ride.marks.get(draw_mark.calls.size) is some(due) and identical(mark, due)
  }

  claim draw_mark.calls.size == ride.marks.size

  // The figures underneath are this ride's.
  claim before describe(tally) { tally == ride.road.tally() }
  claim if job.is_scored() { describe called and write_caption(align: :right) called }

  // The caption has this job's title on the left, and those figures on the right.
  claim write_caption(align: :left) called
  claim before write_caption(_, align, _, headline, details) {
    if align == :left {
      headline == job.title()
    } else {
      any describe(_) returned words { words.0 == headline and words.1 == details }
    }
  }

  ground = blank(picture.width, picture.height, is_exact: true)
  paint = blank(picture.width, picture.height, is_exact: true)
  look_through(ground, picture)
  look_through(paint, picture)
  draw_scenery(ground, plan.street())
  for puddle in ride.course.puddles { draw_puddle(ground, puddle) }
  for mark in ride.marks { draw_mark(paint, mark) }
  if shows_faults { draw_faults(paint, ride.road) }

  slab(pen, "#fffaf0", xy(width, height) / 2.0, width, height)
  pen.draw_image(ground.canvas, border, border)
  pen.draw_image(paint.canvas, border, border)
  draw_caption(pen, job, ride.road.tally())
}

fn draw_faults(pen: Pen, road: Road) {
  pen.global_alpha = 1
  for cell, surface in road.cells {
    if surface.is_stray() {
      slab(pen, "#ff4fd8", cell.center(), cell_size - 0.7, cell_size - 0.7)
    } else if surface.is_guide() and not surface.is_covered() {
      slab(pen, "#35d0b0", cell.center(), cell_size - 0.7, cell_size - 0.7)
    }
  }
}

fn draw_caption(pen: Pen, job: Job, tally: Tally) {
  write_caption(pen, :left, border, job.title(), "Wet Paint Bicycle")
  if not job.is_scored() { return }
  (headline, details) = describe(tally)
  write_caption(pen, :right, width - border, headline, details)
}

fn describe(tally: Tally) -> (Text, Text) {
  stars = "★".repeat(stars_for(tally.score()))
  strays = tally.stray.with_noun("stray cell", "stray cells")
  ("{stars} {tally.score()}", "{tally.coverage()}% covered, {strays}")
}

expect describe(Tally { ordered: 100, covered: 92, stray: 40 })
  == ("★★ 82", "92% covered, 40 stray cells")

fn write_caption(pen: Pen, align: CanvasTextAlign, x: F64, headline: Str, details: Str) {
  pen.text_align = align
  pen.fill_style = "#2b2f3a"
  pen.font = "800 52px system-ui, sans-serif"
  pen.fill_text(headline, x, height - 72.0, widest_headline)
  pen.fill_style = "#6b665c"
  pen.font = "28px system-ui, sans-serif"
  pen.fill_text(details, x, height - 32.0)
}
