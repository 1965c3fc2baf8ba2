// The workshop's panel, beside the square.
import icons { Icon }
import ./commands
import ./design { most_moves }
import ./game
import ./paint { Color }
import ./puddle { water_css }
import ./puddle_layout { Breadth, most_puddles }
import ./tires { Tires }
import ./workshop

pub view Bench() {
  <div class="bench-title">
    <h2>"Workshop"</h2>
    <div class="segmented" role="group" aria-label="Work">
      <button aria-pressed={game.mode == :laying_out} on.click={commands.run(:lay_out)}>
        "Lay out"
      </button>
      <button aria-pressed={game.mode == :riding} on.click={commands.run(:ride)}>"Ride"</button>
    </div>
  </div>
  if game.mode == :laying_out {
    <p class="brief how-to">
      "Press on the road to add a puddle, and drag one to move it. Then ride through the paint."
    </p>
    <PuddleTools/>
  } else {
    <p class="brief">{game.plan.brief}</p>
    <Tires/>
  }
  <footer class="bench-footer">
    <ul class="counts">
      <li>{game.ride.road.painted_count.with_noun("painted cell", "painted cells")}</li>
      <li class.danger={game.ride.moves.size > most_moves}>
        {game.ride.moves.size.with_noun("move", "moves")}
      </li>
    </ul>
    <button class="primary" on.click={commands.run(:name_job)}>
      <Icon name={icons.clipboard_list}/>"Make it a job"
    </button>
  </footer>
}

view PuddleTools() {
  live count = workshop.layout.puddles.size

  <div class="puddle-tools">
    <div class="swatches" role="group" aria-label="The next puddle's paint">
      for color in Color.all { <Swatch paint={color}/> }
      <Swatch paint={none}/>
    </div>
    <div class="segmented" role="group" aria-label="The next puddle's size">
      for breadth in Breadth.all {
        <button
          aria-label="{breadth.across} across"
          aria-pressed={breadth == workshop.breadth}
          on.click={workshop.choose_breadth(breadth)}
        >
          "{breadth.across}"
        </button>
      }
    </div>
    <div class="edits" role="group" aria-label="Puddles">
      <button aria-label="Add a puddle" on.click={workshop.add()}>
        <Icon name={icons.plus}/>"Add"
      </button>
      <button aria-label="Next puddle" disabled={@count < 2} on.click={workshop.select_next()}>
        "Next"
      </button>
      <button aria-label="Remove the puddle" disabled={@count == 0} on.click={workshop.remove()}>
        "Remove"
      </button>
    </div>
    <p role="status">
      <span>"{@count} of {most_puddles} puddles"</span>
      if workshop.selection is some(puddle) {
        <span>"{name_of(puddle.paint)} {puddle.breadth.across} at ({puddle.x}, {puddle.y})"</span>
      }
    </p>
  </div>
}

view Swatch(paint: Color?) {
  <button
    class="plain"
    aria-label={name_of(paint)}
    title={name_of(paint)}
    aria-pressed={paint == workshop.paint}
    style.background-color={paint?.css else water_css}
    on.click={workshop.choose_paint(paint)}
  >
    if paint is none { <Icon name={icons.droplet}/> }
  </button>
}

table name_of(paint: Color?) -> Str {
  some(:white)  => "White"
  some(:yellow) => "Yellow"
  some(:blue)   => "Blue"
  some(:red)    => "Red"
  none          => "Water"
}
