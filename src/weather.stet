// What's known about one day at one station, and how a missed day is estimated.
import time { Date }
import ./geography { Position, metres_between }
import ./heat { Temperatures }

// `estimated_from` is the neighbour that the temperatures came from, or none for a real reading.
pub data Day { temperatures: Temperatures, estimated_from: Text? = none }

pub fn Day.is_estimated(self) -> Bool { @estimated_from is not none }

pub type DatedDay = (Date, Day)

pub spec fn is_in_order(days: [DatedDay]) -> Bool {
  every j in 0..days.size {
    every i in 0..j { days[i].0 < days[j].0 }
  }
}

// A station that measured the day in question.
pub data Neighbour { station: Text, position: Position, temperatures: Temperatures }

// Returns the day of the nearest neighbour to `here`, marked as an estimate. If several are as
// near, it's the first of them.
pub fn estimate(here: Position, neighbours: [Neighbour]) -> Day? {
  claim (result is none) == neighbours.is_empty()
  claim if result is some(day) {
    any source in neighbours {
      day.estimated_from == source.station
        and day.temperatures == source.temperatures
        and every other in neighbours {
          metres_between(here, source.position) <= metres_between(here, other.position)
        }
    }
  }

  nearest = try neighbours.min_by(neighbour => metres_between(here, neighbour.position))
  Day { temperatures: nearest.temperatures, estimated_from: nearest.station }
}
