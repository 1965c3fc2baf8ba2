// Shows the paint that's on each tire.
import browser
import ./draw/side_view { draw_side_view }
import ./game
import ./graphics
import ./paint { Color }
import ./wheel { Wheel }

pub view Tires() {
  task redraw {
    restart on game.edition, game.ride.moves.size, game.is_skidding, graphics.resets

    await next_draw()
    canvas = document.element("canvas#tires")
    pen = canvas.get_context("2d") else return
    draw_side_view(pen, game.ride.bicycle, game.is_skidding)
  }

  <figure class="tires">
    <canvas
      id="tires"
      width={2.0 * side_view.width}
      height={2.0 * side_view.height}
      aria-hidden="true"
    ></canvas>
    <figcaption>
      <span>"Rear: {colors_on(game.ride.bicycle.rear)}"</span>
      <span>"Front: {colors_on(game.ride.bicycle.front)}"</span>
    </figcaption>
  </figure>
}

fn colors_on(wheel: Wheel) -> Text {
  colors = Color.all.filter(color => wheel.tire.patches.any(patch => patch?.color == color))
  if colors.is_empty() { "clean" } else { colors.map(color => color.name).join(", ") }
}
