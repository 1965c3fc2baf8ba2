// The puddles that are laid out in this tab's workshop, and the player's hold on them.
import widgets/toasts
import ./game
import ./paint { Color }
import ./parking
import ./puddle_layout { Breadth, Layout, RoundPuddle, most_puddles, snap }
import ./vector { Vector, xy }

pub var layout = parking.last_place.layout

// What the next puddle will be. With no paint, it's water.
pub var paint: Color? = :white
pub var breadth = Breadth.small

// The position of the puddle that the keys move, and that Remove takes.
var selected: Size? = parking.last_place.layout.puddles.find_last_where(_ => true)
pub live selection = @selected.map(at => @layout.puddles[at])

// The pointer that's dragging the selected puddle, and the way from it to the puddle's center.
var drag: (Int, Vector)? = none

pub fn choose_paint(choice: Color?) { @paint = choice }

pub fn choose_breadth(choice: Breadth) { @breadth = choice }

// This is the only way to change the layout, so the ride is always on the present one.
fn change(take next: Layout) {
  proved require game.mode == :laying_out

  if next == @layout { return }
  @layout = next
  game.ride_again()
}

// Returns false if there's no room.
fn add_at(place: Vector) -> Bool {
  proved require game.mode == :laying_out

  var next = copy @layout
  if not next.add(RoundPuddle.near(@paint, @breadth, place)) {
    toasts.show("There's room for only {most_puddles} puddles. Remove one first.", kind: :warning)
    return false
  }

  change(next)
  select(@layout.puddles.size - 1)
  true
}

fn select(at: Size?) {
  @selected = at
  @drag = none
}

// Adds a puddle ahead of where the bicycle starts, and not just on top of another.
pub fn add() {
  if game.mode != :laying_out { return }
  var place = xy(160, 280)
  while @layout.puddles.any(puddle => puddle.center() == place) { place.x += 64.0 }
  _ = add_at(place)
}

pub fn select_next() { select(@selected.map(at => (at + 1) % @layout.puddles.size)) }

pub fn remove() {
  if game.mode != :laying_out { return }
  var next = copy @layout
  next.remove(@selected else return)
  select(if next.puddles.is_empty() { none } else { next.puddles.size - 1 })
  change(next)
}

fn move_to(place: Vector) {
  if game.mode != :laying_out { return }
  var next = copy @layout
  next.move(@selected else return, place)
  change(next)
}

pub fn nudge(steps: Vector) {
  move_to((@selection else return).center() + steps * F64(snap))
}

// A press takes hold of a puddle, or adds one on bare road.
pub fn press_pointer(id: Int, place: Vector, reach: F64) {
  if game.mode != :laying_out { return }
  if @layout.grabbed(place, reach, @selected) is some(at) {
    select(at)
    @drag = (id, @layout.puddles[at].center() - place)
  } else if add_at(place) {
    @drag = (id, xy(0, 0))
  }
}

pub fn move_pointer(id: Int, place: Vector) {
  if @drag is some((holder, to_center)) and holder == id { move_to(place + to_center) }
}

pub fn release_pointer(id: Int) {
  if @drag?.0 == id { @drag = none }
}
