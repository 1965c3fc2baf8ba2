// Where the bicycle will go, and what it will print, if the rider holds a straight course.
import ./bicycle { Bicycle, Move }
import ./puddle { Puddle }
import ./rider { heading_for }
import ./tire { sector_count }
import ./vector { Vector }
import ./wheel { Mark }

const moves_ahead = 3 * sector_count + sector_count / 2

// The way that the handlebars point, and the place that a pointer is over, if there is one.
pub data Aim { heading: F64, lead: Vector? = none }

pub data Forecast {
  front_track: List<Vector> = [],
  rear_track: List<Vector> = [],
  marks: List<Mark> = [],
}

// This rides a copy of the bicycle by the real rules, so it can't disagree with them.
pub fn Forecast.new(take bicycle: Bicycle, aim: Aim, puddles: [Puddle]) -> Forecast {
  heading =
    aim.lead.map(place => heading_for(place, bicycle.pose) else aim.heading) else aim.heading
  var forecast = Forecast {}
  for _ in 0..moves_ahead {
    forecast.marks.append(bicycle.advance(Move { heading }, puddles))
    forecast.front_track.push(bicycle.pose.front)
    forecast.rear_track.push(bicycle.pose.rear)
  }

  forecast
}
