import widgets/dialog
import widgets/shortcuts
import ./commands
import ./score { star_scores, strays_per_cell }

pub view Help() {
  // If the dialog doesn't fit, the browser has scrolled to the focused button at its end.
  task show_beginning { Window.scroll("help", 0, 0) }

  <dialog.Dialog
    id="help"
    class="help"
    aria-label="How to play"
    on.close={commands.run(:close_dialog)}
  >
    <h2>"How to play"</h2>
    <div class="columns">
      <div>
        <h3>"Printing"</h3>
        <ul>
          <li>"A wet patch prints once in every turn of its wheel, for eight turns."</li>
          <li>"The pairs of lines ahead of you show where the next dashes will fall."</li>
          <li>"On a bend, the rear wheel cuts inside the front."</li>
          <li>"A skid locks the rear wheel, so its next dash falls that much later."</li>
          <li>"Water washes whatever part of a tire goes through it."</li>
        </ul>
        <h3>"Scoring"</h3>
        <ul>
          <li>"Each cell of a guide counts once, if its top color is the right one."</li>
          <li>
            "The score is the percentage covered, less the cost of strays. {strays_per_cell} stray cells cost what one covered cell earns, but both figures are rounded down."
          </li>
          <li>"Paint just beside a guide is forgiven."</li>
          <li>
            "Stars come at {star_scores[0]}, {star_scores[1]} and {star_scores[2]}. There's no clock."
          </li>
        </ul>
      </div>
      <div>
        <h3>"Riding"</h3>
        <p>
          "Press on the road, and the front wheel heads for your pointer. Press far ahead for a straight line, or drag just in front of the wheel for a curve."
        </p>
        <p>"On a clean square, Undo brings back the ride that was last swept from this job."</p>
        <dl class="shortcuts">
          <div><dt>"Pedal"</dt><dd><kbd>"↑"</kbd></dd></div>
          <div><dt>"Pedal slowly"</dt><dd><kbd>"↓"</kbd></dd></div>
          <div><dt>"Steer"</dt><dd><kbd>"←"</kbd>" "<kbd>"→"</kbd></dd></div>
          <div><dt>"Skid"</dt><dd><kbd>"Space"</kbd></dd></div>
        </dl>
        <shortcuts.Sheet commands={commands.keyed}/>
      </div>
    </div>
    <footer><button class="primary" on.click={commands.run(:close_dialog)}>"Got it"</button></footer>
  </dialog.Dialog>
}
