import ./heat { Celsius }
import ./samples { at, date, maize }

// ## The rules
// The routes never break one, so these tests do it on purpose.

const first_of_february: (Text, Date) = ("north", Date { year: 2027, month: 2, day: 1 })

fn new_field(grower: Str) -> Field {
  Field { grower, name: "Long Acre", station: "north", crop: Crop(maize(), first_of_february.1) }
}

// Returns whether the rules let a user make this edit, where Ann has a field that one real reading
// has brought to its first stage.
fn is_allowed(user_id: Str, make_edit: fn(edit State)) -> Bool {
  var before = State {}
  before.days.put(first_of_february, Day { temperatures: Temperatures { min: 30, max: 30 } })
  before.add_field("field", new_field("ann"))

  var after = copy before, tx = saved_state.fake_tx(user_id, Moment.epoch())
  make_edit(edit after)
  saved_state.run_rules(before, after, edit tx)
  tx.broken_rule is none
}

test "a crop's stage can't be moved backwards" {
  expect not is_allowed("ann", state => state.fields.put("field", new_field("ann")))
}

test "a reading can be corrected, but not removed or replaced by an estimate" {
  cooler = Day { temperatures: Temperatures { min: 4, max: 12 } }
  expect is_allowed("", state => state.put_day("north", first_of_february.1, cooler))
  expect not is_allowed("", state => state.days.remove(first_of_february))
  expect not is_allowed("", state => state.days.put(first_of_february, Day {
    ..cooler,
    estimated_from: "south",
  }))
}

test "only its grower can add or remove a field, and nobody can take it over" {
  expect is_allowed("ann", state => state.fields.remove("field"))
  expect not is_allowed("bo", state => state.fields.remove("field"))
  expect not is_allowed("bo", state => state.add_field("another", new_field("ann")))
  expect not is_allowed("bo", state => {
    _ = state.fields.update("field", field => field.grower = "bo")
  })
}

test "a grower has at most 500 fields" {
  expect is_allowed("bo", state => for i in 0..500 { state.add_field("{i}", new_field("bo")) })
  expect not is_allowed("bo", state => for i in 0..501 { state.add_field("{i}", new_field("bo")) })
}

// ## A model, written from SPEC.md and NOTES.md
// It keeps only the readings, and works everything else out afresh, in whole degrees. Its stations
// are on one meridian, and are numbered in the order that they were added.

type Place = Int where 0 <= it <= 3
type DayNumber = Int where 0 <= it <= 5
type Degrees = Int where 5 <= it <= 35

type Step =
  | add_station(latitude: Place)
  | add_field(station: Place, planted: DayNumber)
  | post(station: Place, day: DayNumber, Degrees, Degrees)
  | next_noon

data ModelField { station: Size, planted: Int, stages_reached: Int = 0 }

data Model {
  latitudes: List<Int> = [],
  readings: Map<(Int, Int), (Int, Int)> = Map(),  // by station and day
  fields: List<ModelField> = [],
  days_over: Int = 2,
}

// Returns the station whose reading counts for this one.
fn Model.source(self, station: Size, day: Int) -> Int? {
  if @readings.has((station, day)) { return station }
  if day >= @days_over { return none }

  for distance in 0..=3 {
    for other, latitude in @latitudes {
      is_that_far = (latitude - @latitudes[station]).abs() == distance
      if is_that_far and @readings.has((other, day)) { return other }
    }
  }

  none
}

// Returns a field's total for maize in half degree-days, and how many of its days are estimates.
fn Model.add_up(self, field: ModelField) -> (Int, Int) {
  var halves = 0, estimates = 0
  for day in field.planted..=5 {
    source = @source(field.station, day) else continue
    (low, high) = @readings.get((source, day)) else panic("a source has a reading")
    halves += min(max(low, 10), 30) + min(max(high, 10), 30) - 2 * 10
    if source != field.station { estimates += 1 }
  }

  (halves, estimates)
}

fn Model.take_step(edit self, step: Step) {
  match step {
    :add_station(latitude) => @latitudes.push(latitude)
    :add_field(station, planted) =>
      @fields.push(ModelField { station: station % @latitudes.size, planted })
    :post(station, day, a, b) =>
      @readings[(station % @latitudes.size, day)] = (min(a, b), max(a, b))
    :next_noon => @days_over += 1
  }

  for i in 0..@fields.size {
    (halves, _) = @add_up(@fields[i])
    reached = [20, 50, 60].count(threshold => 2 * threshold <= halves)
    @fields[i].stages_reached = max(@fields[i].stages_reached, reached)
  }
}

// ## The same steps on the real State

fn day_numbered(day: Int) -> Date {
  date("2027-03-01").plus_days(day) else panic("that's a date")
}

fn id_of(number: Int) -> Text { number.zero_pad(5) }

fn State.take_step(edit self, edit now: Moment, step: Step) {
  match step {
    :add_station(latitude) => {
      position = Position { latitude: 50.0 + F64(latitude), longitude: 0.0 }
      @add_station(id_of(@stations.size()), "Station", position, now)
    }
    :add_field(station, planted) => {
      crop = Crop(maize(), day_numbered(planted))
      field = Field {
        grower: "ann",
        name: "Field",
        station: id_of(station % @stations.size()),
        crop,
      }

      @add_field(id_of(@fields.size()), field)
    }
    :post(station, day, a, b) => {
      temperatures = Temperatures { min: Celsius(min(a, b)), max: Celsius(max(a, b)) }
      @record_reading(id_of(station % @stations.size()), day_numbered(day), temperatures)
    }
    :next_noon => {
      now += 24h
      for id in @stations.all().keys() { @close_awaited_day(id) }
    }
  }
}

test "totals, stages and estimates agree with the model after every step" (steps: List<Step>) {
  set_time_limit(120s)
  var state = State {}, model = Model {}, now = at("2027-03-03T12:00:00Z")
  opening: List<Step> = [:add_station(1), :add_station(0), :add_station(2), :add_field(0, 0)]
  for step in opening + steps {
    state.take_step(edit now, step)
    model.take_step(step)

    for i, field in model.fields {
      crop = (state.fields.get(id_of(i)) else panic("the field was added")).crop
      (halves, estimates) = model.add_up(field)
      expect crop.total.units == halves * 500 and crop.estimated_days == estimates
      expect crop.stages_reached == field.stages_reached
    }

    for station in 0..model.latitudes.size {
      for day in 0..=5 {
        source = state.days.get((id_of(station), day_numbered(day)))
          .map(it => it.estimated_from else id_of(station))
        expect source == model.source(station, day).map(id_of)
      }
    }
  }
}
