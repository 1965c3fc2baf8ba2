// The parts of the picture that are too costly to draw in every frame.
import browser
import ../camera { Camera }
import ../jobs { Plan }
import ../wheel { Mark }
import ./course { draw_guide, draw_note, draw_puddle }
import ./marks { draw_mark }
import ./pen { Pen, fit_to, look_through }
import ./scenery { draw_scenery }

pub type Layers { pub readonly camera: Camera, ground: Pen, paint: Pen, marks_drawn: Size = 0 }

pub fn Layers.new(ground: Pen, paint: Pen, camera: Camera, plan: Plan) -> Layers {
  fit_to(ground, camera)
  fit_to(paint, camera)
  layers = Layers { camera, ground, paint }
  layers.lay_ground(plan)
  layers
}

// This covers whatever ground was there before.
pub fn Layers.lay_ground(self, plan: Plan) {
  draw_scenery(@ground, plan.street())
  for guide in plan.course.guides { draw_guide(@ground, guide) }
  for puddle in plan.course.puddles { draw_puddle(@ground, puddle) }
  for note in plan.notes { draw_note(@ground, note, @camera) }
}

// Draws the marks that have been added to the list since the last call.
pub fn Layers.catch_up(edit self, marks: [Mark]) {
  // They're drawn oldest first, so that the color on top is the one that's scored.
  claim before draw_mark(_, mark) {
    marks.get(old @marks_drawn + draw_mark.calls.size) is some(due) and identical(mark, due)
  }

  claim old @marks_drawn + draw_mark.calls.size == marks.size and @marks_drawn == marks.size

  for mark in marks[@marks_drawn..] { draw_mark(@paint, mark) }
  @marks_drawn = marks.size
}

pub fn Layers.wipe_paint(edit self) {
  @paint.reset()
  look_through(@paint, @camera)
  @marks_drawn = 0
}

// Covers a canvas with the layers, and leaves its pen in the square's units.
pub fn Layers.copy_to(self, pen: Pen) {
  pen.reset_transform()
  pen.draw_image(@ground.canvas, 0, 0)
  pen.draw_image(@paint.canvas, 0, 0)
  look_through(pen, @camera)
}
