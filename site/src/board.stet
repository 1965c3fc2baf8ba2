// The canvas that shows the square, and the loop that keeps the game going.
import browser
import ./bicycle { Pose }
import ./camera { Camera }
import ./controls
import ./draw/aim { draw_forecast, draw_lead, draw_selection }
import ./draw/cyclist { draw_cyclist, draw_skid }
import ./draw/layers { Layers }
import ./draw/pen { Pen, blank, fit_to }
import ./forecast { Aim, Forecast }
import ./game
import ./graphics
import ./puddle_layout { Layout, RoundPuddle }
import ./vector { Vector, xy }
import ./workshop

// A hidden tab gets no frames, so a long gap between two counts as this many seconds.
const longest_frame = 0.1

// A finger can take hold of a small puddle from this many pixels away.
const finger_reach = 18.0

// All that can change between frames. The board is only drawn again when this does.
data Scene {
  edition: Int,
  move_count: Int,
  pose: Pose,
  aim: Aim?,
  lead: Vector?,
  is_skidding: Bool,
  layout: Layout,
  selection: RoundPuddle?,
}

live scene = Scene {
  edition: game.edition,
  move_count: game.ride.moves.size,
  pose: game.pose,
  aim: game.aim(),
  lead: controls.held.lead,
  is_skidding: game.is_skidding,
  layout: workshop.layout,
  selection: if game.mode == :laying_out { workshop.selection } else { none },
}

pub view Board() {
  <canvas
    id="board"
    role="application"
    aria-label="The town square"
    tabindex="0"
    on.mount={await animate(element)}
    on.keydown={if game.mode != :laying_out { _ = controls.press_key(event) }}
    on.contextmenu={event.prevent_default()}
    on.pointerdown={press(event)}
    on.pointermove={
      controls.move_pointer(event.id, place_of(event))
      workshop.move_pointer(event.id, place_of(event))
      if not event.touch { controls.hover(place_of(event)) }
    }
    on.pointerleave={controls.hover(none)}
    on.pointerup={release(event)}
    on.pointercancel={release(event)}
  ></canvas>
}

// The press that takes the bicycle from the foreman doesn't also ride off with it.
fn press(event: PointerEvent) {
  if event.button != 0 { return }
  if game.is_foreman_riding {
    game.take_over()
  } else if game.mode == :laying_out {
    reach = if event.touch { finger_reach / camera_of(event).scale() } else { 0.0 }
    workshop.press_pointer(event.id, place_of(event), reach)
  } else {
    controls.press_pointer(event.id, place_of(event))
  }
}

fn release(event: PointerEvent) {
  controls.release_pointer(event.id)
  workshop.release_pointer(event.id)
}

fn camera_of(event: PointerEvent) -> Camera { Camera { width: event.width, height: event.height } }

fn place_of(event: PointerEvent) -> Vector { camera_of(event).place_at(event.x, event.y) }

table arrow_for(key: Str) -> Vector? {
  "ArrowLeft"  => xy(-1, 0)
  "ArrowRight" => xy(1, 0)
  "ArrowUp"    => xy(0, -1)
  "ArrowDown"  => xy(0, 1)
  else         => none
}

// Returns false if the key has nothing to do with laying out. An arrow goes the way that it points
// on the screen, even if the square is turned.
pub fn press_layout_key(event: KeyEvent) -> Bool {
  if event.ctrl or event.meta or event.alt { return false }
  if arrow_for(event.key) is some(arrow) {
    way = camera_for(document.element("canvas#board")).way_of(arrow)
    workshop.nudge(way * (if event.shift { 5.0 } else { 1.0 }))
  } else if event.key is "Delete" | "Backspace" {
    if not event.repeat { workshop.remove() }
  } else {
    return false
  }

  event.prevent_default()
  true
}

fn animate(canvas: HTMLCanvasElement) {
  pen = canvas.get_context("2d") else return
  (ground, paint) = (blank(1, 1), blank(1, 1))
  for layer in [ground, paint] { graphics.watch(layer.canvas) }
  var last_frame = await Window.next_frame()
  loop {
    (camera, job, resets) = (camera_for(canvas), game.job.key(), graphics.resets)
    fit_to(pen, camera)
    var layers = Layers(ground, paint, camera, game.plan), drawn: Scene? = none
    while camera == camera_for(canvas) and job == game.job.key() and resets == graphics.resets {
      if drawn is some(last) and last.layout != @scene.layout { layers.lay_ground(game.plan) }
      if drawn?.edition != @scene.edition { layers.wipe_paint() }
      if drawn != @scene { draw(pen, edit layers, @scene) }
      drawn = @scene

      now = await Window.next_frame()
      game.pass_time(min((now - last_frame) / 1000.0, longest_frame))
      last_frame = now
    }
  }
}

fn camera_for(canvas: HTMLCanvasElement) -> Camera {
  ratio = min(window.device_pixel_ratio, 2.0)
  Camera {
    width: max(1.0, (F64(canvas.client_width) * ratio).round()),
    height: max(1.0, (F64(canvas.client_height) * ratio).round()),
  }
}

fn draw(pen: Pen, edit layers: Layers, shown: Scene) {
  layers.catch_up(game.ride.marks)
  layers.copy_to(pen)
  if shown.aim is some(aim) {
    draw_forecast(pen, Forecast(game.ride.bicycle, aim, game.ride.course.puddles))
  }

  if shown.lead is some(place) { draw_lead(pen, place) }
  if shown.is_skidding { draw_skid(pen, shown.pose, shown.move_count) }
  draw_cyclist(pen, game.ride.bicycle, shown.pose, F64(shown.move_count) / 9.0)
  if shown.selection is some(puddle) { draw_selection(pen, puddle) }
}
