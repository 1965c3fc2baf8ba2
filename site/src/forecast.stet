// Where the bicycle will go, and what it will print, if the rider holds a straight course.
import ./bicycle { Bicycle, Move }
import ./puddle { Puddle }
import ./tire { sector_count }
import ./vector { Vector }
import ./wheel { Mark }

const moves_ahead = 3 * sector_count + sector_count / 2

pub data Forecast {
  front_track: List<Vector> = [],
  rear_track: List<Vector> = [],
  marks: List<Mark> = [],
}

// This rides a copy of the bicycle by the real rules, so it can't disagree with them.
pub fn Forecast.new(take bicycle: Bicycle, heading: F64, puddles: [Puddle]) -> Forecast {
  var forecast = Forecast {}
  for _ in 0..moves_ahead {
    forecast.marks.append(bicycle.advance(Move { heading }, puddles))
    forecast.front_track.push(bicycle.pose.front)
    forecast.rear_track.push(bicycle.pose.rear)
  }

  forecast
}
