// Small helpers for drawing on a canvas.
import browser
import math { pi, tau }
import ../camera { Camera, sidewalk }
import ../vector { Vector }

pub type Pen = CanvasRenderingContext2D

// A pen for a new canvas that isn't on the page. One that's exact is drawn without the GPU, which
// may smooth the same edge differently from one time to the next.
pub fn blank(width: F64, height: F64, is_exact: Bool = false) -> Pen {
  canvas = document.create_element("canvas")
  canvas.width = width
  canvas.height = height
  canvas.get_context("2d", will_read_frequently: is_exact)
    else panic("this browser has no 2D canvas")
}

// Wipes a canvas, and gives it a camera's size and view.
pub fn fit_to(pen: Pen, camera: Camera) {
  pen.canvas.width = camera.width
  pen.canvas.height = camera.height
  look_through(pen, camera)
}

// From here on, the pen draws in the square's own units.
pub fn look_through(pen: Pen, camera: Camera) {
  pen.reset_transform()
  if camera.is_turned() {
    pen.translate(camera.width, 0)
    pen.rotate(pi / 2.0)
  }

  pen.scale(camera.scale(), camera.scale())
  pen.translate(sidewalk, sidewalk)
}

// Draws with the origin moved to a place, and the x axis turned to an angle.
pub fn placed(pen: Pen, at: Vector, angle: F64, draw: fn()) {
  pen.save()
  pen.translate(at.x, at.y)
  pen.rotate(angle)
  draw()
  pen.restore()
}

pub fn trace_path(pen: Pen, points: [Vector]) {
  pen.begin_path()
  for point in points { pen.line_to(point.x, point.y) }
}

pub fn line(pen: Pen, color: Str, width: F64, points: [Vector]) {
  pen.stroke_style = color
  pen.line_width = width
  pen.line_cap = :round
  pen.line_join = :round
  trace_path(pen, points)
  pen.stroke()
}

pub fn oval(pen: Pen, color: Str, center: Vector, half_width: F64, half_height: F64) {
  pen.fill_style = color
  pen.begin_path()
  pen.ellipse(center.x, center.y, half_width, half_height, 0, 0, tau)
  pen.fill()
}

pub fn disc(pen: Pen, color: Str, center: Vector, radius: F64) {
  oval(pen, color, center, radius, radius)
}

pub fn slab(pen: Pen, color: Str, center: Vector, width: F64, height: F64, rounding: F64 = 0.0) {
  pen.fill_style = color
  pen.begin_path()
  pen.round_rect(center.x - width / 2.0, center.y - height / 2.0, width, height, [rounding])
  pen.fill()
}
