// Directions for a ride, which the foreman follows to show how a job is done.
import ./bicycle { Move, Pose }
import ./vector { Vector }
import ./wheel { patch_length }

// The radius and the degrees of a turn are the front wheel's.
pub type Leg =
  | ahead(distance: F64)
  | skid(distance: F64)
  | left(radius: F64, degrees: F64)
  | right(radius: F64, degrees: F64)
  | toward(Vector)

// The town gives its foreman directions, and a player's job has the very moves that made it.
pub type Route = legs(List<Leg>) | recorded(List<Move>)

pub fn Route.moves(self, start: Pose) -> List<Move> {
  match self {
    :legs(legs) => moves_along(start, legs)
    :recorded(moves) => moves
  }
}

pub fn moves_along(start: Pose, route: [Leg]) -> List<Move> {
  var moves = List<Move>(), pose = copy start, heading = start.heading
  for leg in route {
    if leg is :toward(place) { heading = (place - pose.front).angle() }
    (distance, turn) = measure(leg, pose)
    steps = (distance / patch_length).round().to_int() else panic("a leg has no length")
    for step in 0..steps {
      move = Move {
        heading: heading + turn * (F64(step) + 0.5) / F64(steps),
        is_skidding: leg is :skid(_),
      }

      pose = pose.moved(move.heading)
      moves.push(move)
    }

    heading += turn
  }

  moves
}

// The places that the front wheel passes through.
pub fn track_of(start: Pose, moves: [Move]) -> List<Vector> {
  var track: List<Vector> = [start.rear], pose = copy start
  for move in moves {
    pose = pose.moved(move.heading)
    track.push(pose.front)
  }

  track
}

// How long a leg is, and how far it turns to the right.
fn measure(leg: Leg, from: Pose) -> (F64, F64) {
  match leg {
    :ahead(distance) | :skid(distance) => (distance, 0.0)
    :left(radius, degrees) => (radius * degrees.to_radians(), -degrees.to_radians())
    :right(radius, degrees) => (radius * degrees.to_radians(), degrees.to_radians())
    :toward(place) => ((place - from.front).length(), 0.0)
  }
}
