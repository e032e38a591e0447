// A plain model of the service, written from SPEC.md and NOTES.md. It works each estimate and
// total out afresh, in whole degrees. Its stations are on one meridian, and are numbered in the
// order that they were added. So are its fields, which are all maize. It starts on 2027-03-01 at
// 09:00, and counts time in minutes.
import time { Date }
import ./samples { date }

pub type Place = Int where 0 <= it <= 3
pub type DayNumber = Int where 0 <= it <= 5
pub type Degrees = Int where 5 <= it <= 35
pub type Notice = Int where 0 <= it <= 6
pub type Grower = ann | bo

pub table BacklogWait | minutes: Int {
  an_hour             | 60
  no_wait             | 0
}

// A step's station or field wraps around, so it's always one that exists.
pub type Step =
  | add_station(latitude: Place)
  | move_station(station: Place, latitude: Place)
  | add_field(Grower, station: Place, planted: DayNumber)
  | remove_field(field: Place)
  | set_planting(field: Place, planted: DayNumber)
  | set_warning(field: Place, days: Notice)
  | post(station: Place, day: DayNumber, Degrees, Degrees)
  | forty_minutes
  | next_day

// The model's clock moves in these steps, and each of its deadlines falls on one.
const tick = 20

pub const opening: List<Step> = [
  :add_station(1),
  :add_station(0),
  :add_station(2),
  :add_field(:ann, 0, 0),
  :add_field(:bo, 1, 1),
]

pub fn day_numbered(day: Int) -> Date {
  date("2027-02-26").plus_days(day) else panic("that's a date")
}

const stages: List<(Text, Int)> = [("emergence", 20), ("silking", 50), ("maturity", 60)]

pub data ModelField {
  grower: Grower,
  station: Size,
  planted: Int,
  stages_reached: Size = 0,
  is_removed: Bool = false,
  warn_days: Int = 0,
  warned: List<Text> = [],
}

// `stages` are the names of those that the field has just reached or is nearing, with their days.
pub data Email { grower: Grower, field: Size, planted: Int, stages: List<(Text, Int)>, kind: Kind }
pub type Kind = reached | nearing(halves: Int, estimated: Int, unmeasured: Int)

// The source and the temperatures of each day that a station has.
type Record = List<(Int, Int, (Int, Int))>

pub data Model {
  backlog_wait: BacklogWait,
  latitudes: List<Int> = [],
  readings: Map<(Int, Int), (Int, Int)> = Map(),  // by station and day
  fields: List<ModelField> = [],
  minutes: Int = 9 * 60,        // since 2027-03-01 began
  held: List<(Int, Int)> = [],  // each day that's held, and when that ends
  emails: List<Email> = [],
  records: Map<Int, Record> = Map(),  // each station's, as the last change left it
  back_at: Int = 0,  // when the latest downtime ends, which is when its changes are made
}

// Returns how many days are past their deadline, at noon on the next day.
pub fn Model.days_over(self) -> Int { days_over_at(@minutes) }

fn days_over_at(minutes: Int) -> Int { 2 + (minutes + 12 * 60) / (24 * 60) }

fn Model.clock(self) -> Int { max(@minutes, @back_at) }

// A day begins at 10:00 UTC on the one before, in the earliest time zone.
pub fn Model.has_begun(self, day: Int) -> Bool { day <= 3 + (@minutes + 14 * 60) / (24 * 60) }

// Returns the station whose reading counts for this one.
pub fn Model.source(self, station: Size, day: Int) -> Int? {
  if @readings.has((station, day)) { return station }
  if day >= @days_over() or @held.any(((held_day, _)) => held_day == day) { return none }

  for distance in 0..=3 {
    for other in 0..@latitudes.size {
      is_that_far = (@latitudes[other] - @latitudes[station]).abs() == distance
      if is_that_far and @readings.has((other, day)) { return other }
    }
  }

  none
}

// Returns a field's total in half degree-days, and how many of its days are estimates.
pub fn Model.add_up(self, field: ModelField, through: Int = 5) -> (Int, Int) {
  var halves = 0, estimates = 0
  for day in field.planted..=through {
    source = @source(field.station, day) else continue
    halves += halves_of(@reading(source, day))
    if source != field.station { estimates += 1 }
  }

  (halves, estimates)
}

fn Model.reading(self, source: Int, day: Int) -> (Int, Int) {
  @readings.get((source, day)) else panic("a source has a reading")
}

fn halves_of(reading: (Int, Int)) -> Int {
  min(max(reading.0, 10), 30) + min(max(reading.1, 10), 30) - 2 * 10
}

fn Model.record(self, station: Size) -> Record {
  var record: Record = []
  for day in 0..=5 {
    source = @source(station, day) else continue
    record.push((day, source, @reading(source, day)))
  }

  record
}

pub fn Model.reached_on(self, field: ModelField, stage: Size) -> Int? {
  for day in 0..=5 {
    if @add_up(field, through: day).0 >= 2 * stages[stage].1 { return day }
  }

  none
}

// Adds the pace a day at a time. Every day that the model has is within a week of the latest, and
// all amounts are multiplied by how many there are, so that the pace is whole.
pub fn Model.expected_on(self, field: ModelField, stage: Size) -> Int? {
  week = @record(field.station)
  (latest, _, _) = try week.last()
  pace = week.sum(((_, _, reading)) => halves_of(reading))
  goal = 2 * stages[stage].1 * week.size
  var total = @add_up(field).0 * week.size
  if total >= goal or week.size < 4 { return none }

  for day in max(latest + 1, field.planted)..=latest + 60 {
    total += pace
    if total >= goal { return day }
  }

  none
}

pub fn Model.unmeasured_days(self, field: ModelField) -> Int {
  var count = 0
  for day in field.planted..days_over_at(@clock()) {
    if @source(field.station, day) is none { count += 1 }
  }

  count
}

pub fn Model.take_step(edit self, step: Step) {
  count = @latitudes.size
  match step {
    :add_station(latitude) => @latitudes.push(latitude)
    :move_station(station, latitude) => @latitudes[station % count] = latitude
    :add_field(grower, station, planted) =>
      @fields.push(ModelField { grower, station: station % count, planted })
    :remove_field(field) => @fields[field % @fields.size].is_removed = true
    :set_planting(field, planted) => {
      @fields[field % @fields.size].planted = planted
      @advance(field % @fields.size)
      @warn(field % @fields.size)
    }
    :set_warning(field, days) => {
      @fields[field % @fields.size].warn_days = days
      @warn(field % @fields.size)
    }
    :post(station, day, a, b) => {
      is_first = not @readings.any(((_, measured), _) => measured == day)
      if is_first and day < @days_over() and @backlog_wait is :an_hour {
        @held.retain(((held_day, _)) => held_day != day)
        @held.push((day, @minutes + @backlog_wait.minutes))
      }

      @readings[(station % count, day)] = (min(a, b), max(a, b))
    }
    :forty_minutes => @pass(40)
    :next_day => @pass(24 * 60)
  }

  @advance_all()
}

// Each day that was awaited or held when the service stopped is held for an hour from its start.
// With no backlog wait, there's only the catching up.
pub fn Model.stay_down(edit self, days: Int) {
  if @backlog_wait is :no_wait { return @catch_up(days) }

  awaited = @days_over()
  @minutes += days * 24 * 60
  until = @minutes + @backlog_wait.minutes
  var pending = @held.map(((day, _)) => day)
  for day in awaited..days_over_at(until) { pending.push_unique(day) }
  @held = pending.sorted().map(day => (day, until))
}

// The deadlines are caught up at the end, before any mail goes. So a warning from the first is
// dropped if the second enters its stages.
fn Model.catch_up(edit self, days: Int) {
  sent = @emails.size
  @back_at = @minutes + days * 24 * 60
  @pass(days * 24 * 60)
  for email in @emails.split_off(sent) {
    entered = stages[..@fields[email.field].stages_reached].map(((name, _)) => name)
    if email.kind is :reached or not email.stages.all(((name, _)) => entered.has(name)) {
      @emails.push(email)
    }
  }
}

// Each deadline, and each end of a hold, is a change of its own, with its own emails.
fn Model.pass(edit self, minutes: Int) {
  for _ in 0..minutes by tick {
    @minutes += tick
    if @minutes % (24 * 60) == 12 * 60 { @advance_all() }
    while @held.first() is some((_, until)) and until <= @minutes {
      _ = @held.remove(0)
      @advance_all()
    }
  }
}

fn Model.advance_all(edit self) {
  for i in 0..@fields.size {
    @advance(i)
    station = @fields[i].station
    if @records.get(station) != @record(station) { @warn(i) }
  }

  for station in 0..@latitudes.size { @records[station] = @record(station) }
}

fn Model.advance(edit self, number: Size) {
  field = @fields[number]
  (halves, _) = @add_up(field)
  reached = stages.count(((_, threshold)) => 2 * threshold <= halves)
  if field.is_removed or reached <= field.stages_reached { return }

  var entered = List<(Text, Int)>()
  for stage in field.stages_reached..reached {
    entered.push((stages[stage].0, @reached_on(field, stage) else panic("the total reaches it")))
  }

  @emails.push(Email {
    grower: field.grower,
    field: number,
    planted: field.planted,
    stages: entered,
    kind: :reached,
  })

  @fields[number].stages_reached = reached
}

fn Model.warn(edit self, number: Size) {
  field = @fields[number]
  if field.is_removed or field.warn_days == 0 { return }

  today = 3 + @clock() / (24 * 60)
  if not @record(field.station).any(((day, _, _)) => day >= today - 2) { return }

  var due = List<(Text, Int)>()
  for stage in field.stages_reached..stages.size {
    name = stages[stage].0
    day = @expected_on(field, stage) else continue
    if today <= day <= today + field.warn_days and not field.warned.has(name) {
      due.push((name, day))
      @fields[number].warned.push(name)
    }
  }

  if due.is_empty() { return }
  (halves, estimates) = @add_up(field)
  kind = Kind.nearing(halves, estimates, @unmeasured_days(field))
  @emails.push(Email {
    grower: field.grower,
    field: number,
    planted: field.planted,
    stages: due,
    kind,
  })
}
