// What the player can ask for, by a button or by a key.
import widgets/shortcuts
import ./game

pub type Command = undo | start_over

pub live available = if game.has_moved {
  [
    shortcuts.Command { id: Command.undo, label: "Undo", keys: "z" },
    shortcuts.Command { id: Command.start_over, label: "Start over", keys: "r" },
  ].list()
} else {
  []
}

var listener = shortcuts.Listener()

pub fn press_key(event: KeyEvent) {
  if @listener.press(event, @available) is some(command) { run(command) }
}

pub fn run(command: Command) {
  match command {
    :undo => game.undo()
    :start_over => game.start_over()
  }

  // If the focus stayed on a button, Space would press it again in place of a skid.
  Window.focus("board")
}
