// Where the bicycle will go, and what it will print, if the player pedals on without steering, or
// presses where the pointer is.
import ./bicycle { Bicycle, Move }
import ./leading { heading_for, stops_short_of }
import ./puddle { Puddle }
import ./rider { turn_to_straighten }
import ./tire { sector_count }
import ./vector { Vector }
import ./wheel { Mark }

const moves_ahead = 3 * sector_count + sector_count / 2

// The way that the handlebars point, and the place that a pointer is over, if there is one.
pub data Aim { heading: F64, lead: Vector? = none }

// Each track begins where its wheel is now.
pub data Forecast { front_track: List<Vector>, rear_track: List<Vector>, marks: List<Mark> = [] }

// This rides a copy of the bicycle by the real rules, and steers it as the rider would.
pub fn Forecast.new(take bicycle: Bicycle, aim: Aim, puddles: [Puddle]) -> Forecast {
  var forecast = Forecast { front_track: [bicycle.pose.front], rear_track: [bicycle.pose.rear] }
  var heading = aim.heading, lead = copy aim.lead
  if lead is none { heading += turn_to_straighten(heading) }
  for _ in 0..moves_ahead {
    // Once it has reached the pointer, it goes straight on.
    if lead is some(place) and heading_for(place, bicycle.pose) is some(way) {
      if stops_short_of(place, bicycle.pose) { break }
      heading = way
    } else {
      lead = none
    }

    if bicycle.pose.is_stopped_by_curb(heading) { break }
    forecast.marks.append(bicycle.advance(Move { heading }, puddles))
    forecast.front_track.push(bicycle.pose.front)
    forecast.rear_track.push(bicycle.pose.rear)
  }

  forecast
}
