import icons { Icon }
import ./commands
import ./tires { Tires }

pub view Welcome() {
  <hgroup>
    <p class="eyebrow">"Help wanted"</p>
    <h2>"The town has spilled its road paint."</h2>
  </hgroup>
  <p>"It still wants its lanes and crossings, and you have a bicycle."</p>
  <p>
    "Ride through a spill, and the wet patch prints a dash with every turn of the wheel. Steer so that those dashes land on the guides."
  </p>
  <Tires/>
  <footer>
    <button class="primary" autofocus on.click={commands.run(:take_over)}>
      <Icon name={icons.bike}/>"Start riding"
    </button>
  </footer>
}
