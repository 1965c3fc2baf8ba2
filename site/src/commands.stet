// What the player can ask for, by a button or by a key.
import widgets/shortcuts
import ./controls
import ./game
import ./jobs { Job }
import ./keyboard { in_latin }
import ./sweeping

pub type Command =
  | open(Job)
  | undo
  | start_over
  | watch
  | take_over
  | hand_in
  | keep_riding
  | lay_out
  | ride
  | name_job
  | list_jobs
  | help
  | close_dialog

pub const keyed: List<shortcuts.Command<Command>> = [
  shortcuts.Command { id: :undo, label: "Undo half a turn", keys: "z" },
  shortcuts.Command { id: :start_over, label: "Start over", keys: "r" },
  shortcuts.Command { id: :hand_in, label: "Finish, and see the print", keys: "f" },
  shortcuts.Command { id: :help, label: "Show this help", keys: "?" },
]

// The print is a dialog too, but that goes by the game's mode.
pub type Dialog = help | naming | job_list

pub var dialog: Dialog? = none
var listener = shortcuts.Listener()

// Whether Undo's key has had moves to take back ever since it went down.
var is_rewinding = false

pub fn is_available(command: Command) -> Bool {
  match command {
    :undo => game.mode == :riding and (game.has_moved or sweeping.latest is not none)
    :start_over => game.has_moved
    :hand_in => game.has_moved and game.job != :workshop
    :take_over => game.is_foreman_riding
    :lay_out | :ride | :name_job => game.job == :workshop
    else => true
  }
}

pub fn press_key(event: KeyEvent) {
  command = @listener.press(in_latin(event), keyed) else return

  // Only Undo goes on while its key is held, and only until it meets a clean square.
  if command == :undo {
    @is_rewinding = game.has_moved and (@is_rewinding or not event.repeat)
  }

  if not event.repeat or (command == :undo and @is_rewinding) { run(command) }
}

pub fn run(command: Command) {
  if not is_available(command) { return }
  match command {
    :open(job) => {
      @dialog = none
      game.open(job)
    }
    :undo => undo()
    :start_over => sweeping.start_over()
    :watch => game.watch_foreman()
    :take_over => game.take_over()
    :hand_in => game.hand_in()
    :keep_riding => game.open(game.job)
    :lay_out => game.set_laying_out(true)
    :ride => game.set_laying_out(false)
    :name_job => show(:naming)
    :list_jobs => show(:job_list)
    :help => show(:help)
    :close_dialog => @dialog = none
  }

  // If the focus stayed on a button, Space would press it again in place of a skid.
  Window.focus("board")
}

fn undo() {
  proved require game.mode == :riding

  if game.has_moved {
    game.rewind()
  } else if sweeping.latest is some(id) {
    sweeping.bring_back(id)
  }
}

fn show(choice: Dialog) {
  controls.release_all()
  @dialog = choice
}
