// A plain model of the service, written from SPEC.md and NOTES.md. It works each estimate and
// total out afresh, in whole degrees. Its stations are on one meridian, and are numbered in the
// order that they were added. So are its fields, which are all maize. It starts on 2027-03-01
// before noon.
import time { Date }
import ./samples { date }

pub type Place = Int where 0 <= it <= 3
pub type DayNumber = Int where 0 <= it <= 5
pub type Degrees = Int where 5 <= it <= 35
pub type Grower = ann | bo

// A step's station or field wraps around, so it's always one that exists.
pub type Step =
  | add_station(latitude: Place)
  | move_station(station: Place, latitude: Place)
  | add_field(Grower, station: Place, planted: DayNumber)
  | remove_field(field: Place)
  | post(station: Place, day: DayNumber, Degrees, Degrees)
  | next_noon

pub const opening: List<Step> = [
  :add_station(1),
  :add_station(0),
  :add_station(2),
  :add_field(:ann, 0, 0),
  :add_field(:bo, 1, 1),
]

pub fn day_numbered(day: Int) -> Date {
  date("2027-02-26").plus_days(day) else panic("that's a date")
}

const stages: List<(Text, Int)> = [("emergence", 20), ("silking", 50), ("maturity", 60)]

pub data ModelField {
  grower: Grower,
  station: Size,
  planted: Int,
  stages_reached: Size = 0,
  is_removed: Bool = false,
}

// `stages` are the names of those that the field has just reached.
pub data Email { grower: Grower, field: Int, stages: List<Text> }

pub data Model {
  latitudes: List<Int> = [],
  readings: Map<(Int, Int), (Int, Int)> = Map(),  // by station and day
  fields: List<ModelField> = [],
  days_over: Int = 2,
  emails: List<Email> = [],
}

// Returns the station whose reading counts for this one.
pub fn Model.source(self, station: Size, day: Int) -> Int? {
  if @readings.has((station, day)) { return station }
  if day >= @days_over { return none }

  for distance in 0..=3 {
    for other in 0..@latitudes.size {
      is_that_far = (@latitudes[other] - @latitudes[station]).abs() == distance
      if is_that_far and @readings.has((other, day)) { return other }
    }
  }

  none
}

// Returns a field's total in half degree-days, and how many of its days are estimates.
pub fn Model.add_up(self, field: ModelField) -> (Int, Int) {
  var halves = 0, estimates = 0
  for day in field.planted..=5 {
    source = @source(field.station, day) else continue
    (low, high) = @readings.get((source, day)) else panic("a source has a reading")
    halves += min(max(low, 10), 30) + min(max(high, 10), 30) - 2 * 10
    if source != field.station { estimates += 1 }
  }

  (halves, estimates)
}

pub fn Model.take_step(edit self, step: Step) {
  count = @latitudes.size
  match step {
    :add_station(latitude) => @latitudes.push(latitude)
    :move_station(station, latitude) => @latitudes[station % count] = latitude
    :add_field(grower, station, planted) =>
      @fields.push(ModelField { grower, station: station % count, planted })
    :remove_field(field) => @fields[field % @fields.size].is_removed = true
    :post(station, day, a, b) => @readings[(station % count, day)] = (min(a, b), max(a, b))
    :next_noon => @days_over += 1
  }

  for i in 0..@fields.size { @advance(i) }
}

fn Model.advance(edit self, number: Size) {
  field = @fields[number]
  (halves, _) = @add_up(field)
  reached = stages.count(((_, threshold)) => 2 * threshold <= halves)
  if field.is_removed or reached <= field.stages_reached { return }

  names = stages[field.stages_reached..reached].map(((name, _)) => name)
  @emails.push(Email { grower: field.grower, field: number, stages: names })
  @fields[number].stages_reached = reached
}
