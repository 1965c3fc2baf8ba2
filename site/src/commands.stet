// What the player can ask for, by a button or by a key.
import widgets/shortcuts
import ./game
import ./jobs { Job }

pub type Command = open(Job) | undo | start_over | watch | take_over | hand_in | keep_riding

const all: List<shortcuts.Command<Command>> = [
  shortcuts.Command { id: :undo, label: "Undo half a turn", keys: "z" },
  shortcuts.Command { id: :start_over, label: "Start over", keys: "r" },
  shortcuts.Command { id: :hand_in, label: "Finish, and see the print", keys: "f" },
]

var listener = shortcuts.Listener()

pub fn is_available(command: Command) -> Bool {
  match command {
    :undo | :start_over | :hand_in => game.has_moved
    :take_over => game.is_foreman_riding
    :open(_) | :watch | :keep_riding => true
  }
}

pub fn press_key(event: KeyEvent) {
  if @listener.press(event, all.filter(it => is_available(it.id))) is some(command) { run(command) }
}

pub fn run(command: Command) {
  match command {
    :open(job) => game.open(job)
    :undo => game.undo()
    :start_over => game.start_over()
    :watch => game.watch_foreman()
    :take_over => game.take_over()
    :hand_in => game.hand_in()
    :keep_riding => game.open(game.job)
  }

  // If the focus stayed on a button, Space would press it again in place of a skid.
  Window.focus("board")
}
