// Asks for a name, and makes a job of the workshop's ride.
import widgets/dialog
import ./commands
import ./design { Fault, draft_of, faults_of, least_cells, longest_name, most_moves }
import ./game
import ./step { step_nearest }
import ./workshop
import ./your_jobs

pub view Naming() {
  var name = ""
  var has_tried = false
  var is_full = false

  // What's wrong with the ride is said at once, so that nobody types a name for nothing.
  live faults = faults_of(@name, game.ride.road.painted_count, game.ride.moves.size)
    .filter(fault => @has_tried or fault is :little_paint | :long_ride)

  fn make() {
    @has_tried = true
    steps = game.ride.moves.map(move => step_nearest(move))
    draft = draft_of(@name, workshop.layout, steps) else return
    @is_full = not await your_jobs.keep_and_open(draft)
  }

  <dialog.Dialog class="naming" aria-label="A new job" on.close={commands.run(:close_dialog)}>
    <form on.submit={await make()}>
      <h2>"A new job"</h2>
      <label>"Name" <input autofocus autocomplete="off" value={edit @name}/></label>
      <div role="alert">
        for fault in @faults { <p class="danger">{explain(fault)}</p> }
        if @is_full { <p class="danger">{your_jobs.no_room}</p> }
      </div>
      <footer>
        <button type="button" on.click={commands.run(:close_dialog)}>"Cancel"</button>
        <button class="primary">"Make the job"</button>
      </footer>
    </form>
  </dialog.Dialog>
}

fn explain(fault: Fault) -> Text {
  match fault {
    :no_name => "A job needs a name."
    :long_name => "A name can have at most {longest_name} characters."
    :little_paint => "A job needs at least {least_cells} painted cells, and this ride has {game.ride.road.painted_count}."
    :long_ride => "A job can have at most {most_moves.with_commas()} moves, and this ride has {game.ride.moves.size.with_commas()}."
  }
}
