// The canvas that shows the square, and the loop that keeps the game going.
import browser
import ./camera { Camera }
import ./controls
import ./draw/aim { draw_forecast }
import ./draw/cyclist { draw_cyclist }
import ./draw/layers { Layers }
import ./draw/pen { Pen }
import ./game
import ./vector { Vector }

// A hidden tab gets no frames, so a long gap between two counts as this many seconds.
const longest_frame = 0.1

pub view Board() {
  <canvas
    id="board"
    role="application"
    aria-label="The town square"
    tabindex="0"
    on.mount={await animate(element)}
    on.keydown={_ = controls.press_key(event)}
    on.contextmenu={event.prevent_default()}
    on.pointerdown={press(event)}
    on.pointermove={
      controls.move_pointer(event.id, place_of(event))
      if not event.touch { controls.hover(place_of(event)) }
    }
    on.pointerleave={controls.hover(none)}
    on.pointerup={controls.release_pointer(event.id)}
    on.pointercancel={controls.release_pointer(event.id)}
  ></canvas>
}

// The press that takes the bicycle from the foreman doesn't also ride off with it.
fn press(event: PointerEvent) {
  if event.button != 0 { return }
  if game.is_foreman_riding {
    game.take_over()
  } else {
    controls.press_pointer(event.id, place_of(event))
  }
}

fn place_of(event: PointerEvent) -> Vector {
  Camera { width: event.width, height: event.height }.place_at(event.x, event.y)
}

fn animate(canvas: HTMLCanvasElement) {
  pen = canvas.get_context("2d") else return
  var last_frame = await Window.next_frame()
  loop {
    (camera, job) = (camera_for(canvas), game.job)
    canvas.width = camera.width
    canvas.height = camera.height
    var layers = Layers(camera, game.plan), edition = game.edition
    while camera == camera_for(canvas) and job == game.job {
      if edition != game.edition { layers.wipe_paint() }
      edition = game.edition
      layers.catch_up(game.ride.marks)
      draw(pen, layers)

      now = await Window.next_frame()
      game.pass_time(min((now - last_frame) / 1000.0, longest_frame))
      last_frame = now
    }
  }
}

fn camera_for(canvas: HTMLCanvasElement) -> Camera {
  ratio = min(window.device_pixel_ratio, 2.0)
  Camera {
    width: max(1.0, (F64(canvas.client_width) * ratio).round()),
    height: max(1.0, (F64(canvas.client_height) * ratio).round()),
  }
}

fn draw(pen: Pen, layers: Layers) {
  layers.copy_to(pen)
  if game.mode == :riding { draw_forecast(pen, game.forecast) }
  draw_cyclist(pen, game.ride.bicycle, game.pose, F64(game.ride.moves.size) / 9.0)
}
