// The canvas that shows the square.
import browser
import ./camera { Camera }
import ./draw/course { draw_guide, draw_note, draw_puddle }
import ./draw/pen { look_through }
import ./draw/scenery { draw_scenery }
import ./jobs { Job }

pub view Board(job: Job) {
  <canvas id="board" role="img" aria-label="The town square" on.mount={draw(element, job)}></canvas>
}

fn draw(canvas: HTMLCanvasElement, job: Job) {
  pen = canvas.get_context("2d") else return
  ratio = window.device_pixel_ratio
  camera = Camera {
    width: F64(canvas.client_width) * ratio,
    height: F64(canvas.client_height) * ratio,
  }

  canvas.width = camera.width
  canvas.height = camera.height
  look_through(pen, camera)
  draw_scenery(pen)
  plan = job.plan()
  for guide in plan.course.guides { draw_guide(pen, guide) }
  for puddle in plan.course.puddles { draw_puddle(pen, puddle) }
  for note in plan.notes { draw_note(pen, note, camera) }
}
