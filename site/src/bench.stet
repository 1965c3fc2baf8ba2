// The workshop's panel, beside the square.
import ./game
import ./tires { Tires }

pub view Bench() {
  <hgroup>
    <p class="eyebrow">"Make your own"</p>
    <h2>"Workshop"</h2>
  </hgroup>
  <p class="brief">{game.plan.brief}</p>
  <Tires/>
  <ul class="counts">
    <li>{game.ride.road.painted().size.with_noun("painted cell", "painted cells")}</li>
    <li>{game.ride.moves.size.with_noun("move", "moves")}</li>
  </ul>
}
