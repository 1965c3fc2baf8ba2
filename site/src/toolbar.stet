// The buttons under the square.
import icons { Icon }
import ./commands { Command }
import ./controls
import ./game

pub view Toolbar() {
  <div class="toolbar">
    <SkidButton/>
    <Tool command={:undo} label="Undo" shortcut="Z"><Icon name={icons.undo_2}/></Tool>
    <Tool command={:start_over} label="Start over" shortcut="R">
      <Icon name={icons.rotate_ccw}/>
    </Tool>
    <p class="hint">
      if game.mode == :laying_out {
        "The arrow keys move the ringed puddle, and Delete removes it."
      } else {
        "Press on the road to lead the bicycle, or use the arrow keys."
      }
    </p>
    <Tool command={:help} label="Help" shortcut="?"><Icon name={icons.life_buoy}/></Tool>
  </div>
}

view Tool(command: Command, label: Str, shortcut: Str, children: view()) {
  <button
    aria-label={label}
    disabled={not commands.is_available(command)}
    on.click={commands.run(command)}
  >
    children()
    <span>{label}</span>
    <kbd>{shortcut}</kbd>
  </button>
}

// With its empty on.pointermove, the button hears a release that happens outside it.
view SkidButton() {
  <button
    class="skid"
    disabled={game.mode == :laying_out}
    aria-pressed={game.is_skidding}
    on.keydown={_ = controls.press_key(event)}
    on.contextmenu={event.prevent_default()}
    on.pointerdown={controls.set_skid_button(true)}
    on.pointermove={}
    on.pointerup={controls.set_skid_button(false)}
    on.pointercancel={controls.set_skid_button(false)}
  >
    <Icon name={icons.chevrons_right}/>"Hold to skid"<kbd aria-hidden="true">"Space"</kbd>
  </button>
}
