import widgets/dialog
import widgets/shortcuts
import ./commands
import ./design { least_cells, longest_name, most_moves }
import ./puddle_layout { most_puddles }
import ./score { star_scores, strays_per_cell }
import ./shelf { most_jobs }

pub view Help() {
  // If the dialog doesn't fit, the browser has scrolled to the focused button at its end.
  task show_beginning { Window.scroll("help", 0, 0) }

  <dialog.Dialog
    id="help"
    class="help"
    aria-label="How to play"
    on.close={commands.run(:close_dialog)}
  >
    <h2>"How to play"</h2>
    <div class="columns">
      <div>
        <h3>"Printing"</h3>
        <ul>
          <li>"A wet patch prints once in every turn of its wheel, for eight turns."</li>
          <li>"The pairs of lines ahead of you show where the next dashes will fall."</li>
          <li>"On a bend, the rear wheel cuts inside the front."</li>
          <li>"A skid locks the rear wheel, so its next dash falls that much later."</li>
          <li>"Water washes whatever part of a tire goes through it."</li>
        </ul>
        <h3>"Scoring"</h3>
        <ul>
          <li>"Each cell of a guide counts once, if its top color is the right one."</li>
          <li>
            "The score is the percentage covered, less the cost of strays. {strays_per_cell} stray cells cost what one covered cell earns, but both figures are rounded down."
          </li>
          <li>"Paint just beside a guide is forgiven."</li>
          <li>
            "Stars come at {star_scores[0]}, {star_scores[1]} and {star_scores[2]}. There's no clock."
          </li>
        </ul>
      </div>
      <div>
        <h3>"Riding"</h3>
        <p>
          "Press on the road, and the front wheel heads for your pointer. Press far ahead for a straight line, or drag just in front of the wheel for a curve."
        </p>
        <p>"On a clean square, Undo brings back the ride that was last swept from this job."</p>
        <dl class="shortcuts">
          <div><dt>"Pedal"</dt><dd><kbd>"↑"</kbd></dd></div>
          <div><dt>"Pedal slowly"</dt><dd><kbd>"↓"</kbd></dd></div>
          <div><dt>"Steer"</dt><dd><kbd>"←"</kbd>" "<kbd>"→"</kbd></dd></div>
          <div><dt>"Skid"</dt><dd><kbd>"Space"</kbd></dd></div>
        </dl>
        <shortcuts.Sheet commands={commands.keyed}/>
      </div>
    </div>
    <div class="columns">
      <div>
        <h3>"The workshop"</h3>
        <ul>
          <li>
            "Under Lay out, choose a paint and a size, and press on the road to add a puddle. Drag one to move it. There's room for {most_puddles}, and the last is on top."
          </li>
          <li>
            "With a keyboard, use Add, and Next to ring another puddle. The arrow keys move it, faster with Shift, and Delete removes it."
          </li>
          <li>
            "Under Ride, print what you like. If you change a puddle, the same moves are ridden again."
          </li>
          <li>
            "Make it a job turns your paint into guides. It needs a name of up to {longest_name} characters, at least {least_cells} painted cells, and at most {most_moves.with_commas()} moves."
          </li>
          <li>"A job's guides are a little narrower than the paint."</li>
        </ul>
      </div>
      <div>
        <h3>"Your jobs"</h3>
        <ul>
          <li>
            "This browser keeps up to {most_jobs} jobs that you've made or received. Removing one takes its best and its rides too."
          </li>
          <li>
            "Copy link gives an address that holds the whole job, and no scores. Opening it in any browser adds the job."
          </li>
          <li>
            "The same puddles and moves are the same job, whatever it's called, so it's only kept once."
          </li>
        </ul>
      </div>
    </div>
    <footer>
      <button class="primary" on.click={commands.run(:close_dialog)}>"Got it"</button>
    </footer>
  </dialog.Dialog>
}
