// Layouts, rides and jobs for tests to use.
import json
import random
import ../bicycle { Move }
import ../design { Design, Draft, Name }
import ../link { fragment_for }
import ../paint { Color }
import ../puddle_layout { Breadth, Layout, RoundPuddle }
import ../shelf { Shelf }
import ../step { Step, step_nearest }
import ../vector { xy }

pub fn layout_of(puddles: [(Color?, Breadth, Int, Int)]) -> Layout {
  Layout { puddles: puddles.map(((paint, breadth, x, y)) => RoundPuddle { paint, breadth, x, y }) }
}

pub fn dashes_layout() -> Layout { layout_of([(:white, :small, 160, 280)]) }

pub fn straight_on(moves: Size) -> List<Step> {
  List.filled(moves, step_nearest(Move { heading: 0 }))
}

// Twelve puddles, and a ride with curves and skids that soon meets the curb and slides along it.
pub fn tangle(seed: Int, moves: Size) -> (Layout, List<Step>) {
  var rng = random.new(seed), layout = Layout {}
  _ = layout.add(RoundPuddle.near(:yellow, :medium, xy(160, 280)))
  for i in 1..12 {
    place = xy(rng.float() * 960.0, rng.float() * 560.0)
    _ = layout.add(RoundPuddle.near(Color.all.get(i % 5), Breadth.all[rng.below(3)], place))
  }

  var steps = straight_on(100), heading = 0.0, turn = 0.0, is_skidding = false
  while steps.size < moves {
    if steps.size % 50 == 0 {
      (turn, is_skidding) = ((rng.float() - 0.5) / 20.0, rng.below(5) == 0)
    }

    heading += turn
    steps.push(step_nearest(Move { heading, is_skidding }))
  }

  (layout, steps)
}

pub fn draft(name: Name, moves: Size) -> Draft {
  Draft { name, design: Design { layout: dashes_layout(), steps: straight_on(moves) } }
}

// The jobs are called "Job 1" and so on, and each is a little longer than the one before.
pub fn shelf_of(count: Size) -> Shelf {
  var shelf = Shelf()
  for number in 1..=count { _ = shelf.keep(draft("Job {number}", 300 + number), 0) }
  shelf
}

// Those jobs, as the browser keeps them.
pub fn saved_jobs(count: Size) -> Text { json.encode(shelf_of(count)) }

pub fn link_to(job: Draft) -> Text { "/#{fragment_for(job)}" }

// This was sent before guides were trimmed, when it had 80 guide cells.
pub fn flag_fragment() -> Text {
  "job=BEZsYWcCAwEUIwQAFCOAAIAA" + "gACAAIAA".repeat(34) + "gACAAA42af0d52"
}
