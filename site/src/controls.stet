// What the player is holding down.
import widgets/shortcuts
import ./commands
import ./rider { Controls }
import ./vector { Vector }

type Grip = left | right | pedal | creep | skid

// These are physical keys, so W, A, S and D are in the same places on any keyboard.
table grip_for(code: Str) -> Grip? {
  "ArrowLeft" or "KeyA"  => :left
  "ArrowRight" or "KeyD" => :right
  "ArrowUp" or "KeyW"    => :pedal
  "ArrowDown" or "KeyS"  => :creep
  "Space"                => :skid
  else                   => none
}

var held_keys = Set<Text>()
var is_skid_button_down = false

// The pointer that's pressed on the square, and where it is.
var leading: (Int, Vector)? = none

// Where a mouse is resting on the square, unless a key has been used since it moved.
pub var hovering: Vector? = none

pub live held = Controls {
  turn: F64(Int(is_held(:right)) - Int(is_held(:left))),
  is_pedaling: is_held(:pedal),
  is_creeping: is_held(:creep),
  is_skidding: is_held(:skid) or @is_skid_button_down,
  lead: @leading?.1,
}

fn is_held(grip: Grip) -> Bool { @held_keys.any(code => grip_for(code) == grip) }

// The page names each shortcut by its letter, so that wins on a keyboard that has it in the place
// of a riding key, as a French one has Z.
fn is_for_riding(event: KeyEvent) -> Bool {
  if grip_for(event.code) is none or event.ctrl or event.meta or event.alt { return false }
  not commands.keyed.any(command => shortcuts.keys_of(event) == command.keys)
}

// Returns false if the key has nothing to do with riding.
pub fn press_key(event: KeyEvent) -> Bool {
  // A Mac doesn't report keys that are let go while Command is down.
  if event.meta { release_all() }
  if not is_for_riding(event) { return false }
  event.prevent_default()
  @held_keys.add(event.code)
  @hovering = none
  true
}

pub fn release_key(event: KeyEvent) { @held_keys.swap_remove(event.code) }

pub fn press_pointer(id: Int, place: Vector) { @leading = (id, place) }

pub fn move_pointer(id: Int, place: Vector) {
  if @leading?.0 == id { @leading = (id, place) }
}

pub fn hover(place: Vector?) {
  @hovering = if @held_keys.is_empty() { place } else { none }
}

pub fn release_pointer(id: Int) {
  if @leading?.0 == id { @leading = none }
}

pub fn set_skid_button(is_down: Bool) { @is_skid_button_down = is_down }

pub fn release_all() {
  @is_skid_button_down = false
  @held_keys = Set<Text>()
  @leading = none
}

// A key that's let go in another window is never reported.
task release_on_leaving {
  loop {
    await Window.wait_for(["blur"])
    release_all()
  }
}
