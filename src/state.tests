import ./heat { Celsius }
import ./model { BacklogWait, Model, Step, day_numbered, opening }
import ./samples { at, date, maize }

// ## The rules
// The routes never break one, so these tests do it on purpose.

const first_of_february: (Text, Date) = ("north", Date { year: 2027, month: 2, day: 1 })

fn new_field(grower: Str) -> Field {
  Field { grower, name: "Long Acre", station: "north", crop: Crop(maize(), first_of_february.1) }
}

// Returns whether the rules let a user make this edit, where Ann has a field that one real reading
// has brought to its first stage.
fn is_allowed(user_id: Str, make_edit: fn(edit State)) -> Bool {
  var before = State {}
  before.days.put(first_of_february, Day { temperatures: Temperatures { min: 30, max: 30 } })
  before.add_field("field", new_field("ann"))

  var after = copy before
  make_edit(edit after)
  keeps_rules(before, after, user_id, Moment.epoch())
}

fn keeps_rules(before: State, after: State, user_id: Str, now: Moment) -> Bool {
  var tx = saved_state.fake_tx(user_id, now)
  saved_state.run_rules(before, after, edit tx)
  tx.broken_rule is none
}

test "a crop's stage can't be moved backwards" {
  expect not is_allowed("ann", state => state.fields.put("field", new_field("ann")))
}

test "a reading can be corrected, but not removed or replaced by an estimate" {
  cooler = Day { temperatures: Temperatures { min: 4, max: 12 } }
  expect is_allowed("", state => state.put_day("north", first_of_february.1, cooler))
  expect not is_allowed("", state => state.days.remove(first_of_february))
  expect not is_allowed("", state => state.days.put(first_of_february, Day {
    ..cooler,
    estimated_from: "south",
  }))
}

test "only its grower can add or remove a field, and nobody can take it over" {
  expect is_allowed("ann", state => state.fields.remove("field"))
  expect not is_allowed("bo", state => state.fields.remove("field"))
  expect not is_allowed("bo", state => state.add_field("another", new_field("ann")))
  expect not is_allowed("bo", state => {
    _ = state.fields.update("field", field => field.grower = "bo")
  })
}

test "only its grower can set a field's warn_days" {
  expect is_allowed("ann", state => state.set_warn_days("ann", "field", 7))
  expect not is_allowed("bo", state => state.set_warn_days("ann", "field", 7))
}

fn planted_state() -> State {
  var state = State {}
  state.add_station("north", "North", on_meridian(0), at("2027-03-01T09:00:00Z"))
  state.add_field("field", new_field("ann"))
  state
}

test "only its grower can set a field's planting date" {
  before = planted_state()
  var after = copy before
  after.set_planted_on("ann", "field", date("2027-02-02"))
  expect keeps_rules(before, after, "ann", Moment.epoch())
  expect not keeps_rules(before, after, each("bo", ""), Moment.epoch())
}

test "not even its grower can change a field's station or variety" {
  expect not is_allowed("ann", state => {
    _ = state.fields.update("field", field => field.station = "south")
  })

  other = Crop(Variety { ..maize(), base: 5 }, first_of_february.1)
  expect not is_allowed("ann", state => {
    state.fields.remove("field")
    state.add_field("field", Field { ..new_field("ann"), crop: other })
  })
}

test "a warning can't be forgotten, or raised for a stage that's entered" {
  expect is_allowed("", state => _ = state.fields.update("field", field => field.warned = [1]))
  expect not is_allowed("", state => _ = state.fields.update("field", field => field.warned = [0]))

  var before = State {}
  before.add_field("field", Field { ..new_field("ann"), warned: [1] })
  var after = copy before
  after.fields.put("field", new_field("ann"))
  expect not keeps_rules(before, after, "ann", Moment.epoch())
}

test "a day can't be first estimated before its deadline" {
  deadline = at("2027-02-02T12:00:00Z")
  before = State {}
  var after = copy before
  temperatures = Temperatures { min: 4, max: 12 }
  after.days.put(first_of_february, Day { temperatures, estimated_from: "south" })
  expect keeps_rules(before, after, "", deadline)
    and not keeps_rules(before, after, "", deadline - 1ms)
}

test "a hold can be lengthened, but not cut short within a day of its end" {
  held = first_of_february.1
  ends_at = at("2027-03-10T14:00:00Z")
  var before = State {}
  before.holds.put(held, Hold { ends_at })

  var ended = copy before, lengthened = copy before, shortened = copy before
  ended.end_hold(held)
  lengthened.holds.put(held, Hold { ends_at: ends_at + 1s })
  shortened.holds.put(held, Hold { ends_at: ends_at - 1s })
  expect keeps_rules(before, ended, "", ends_at)
  expect not keeps_rules(before, ended, "", ends_at - 1ms)
  expect keeps_rules(before, lengthened, "", ends_at - 1m)
  for left in [1m, 24h] {
    expect not keeps_rules(before, shortened, "", ends_at - left)
  }

  expect keeps_rules(before, shortened, "", ends_at - 24h - 1ms)
}

test "a grower has at most 500 fields" {
  expect is_allowed("bo", state => for i in 0..500 { state.add_field("{i}", new_field("bo")) })
  expect not is_allowed("bo", state => for i in 0..501 { state.add_field("{i}", new_field("bo")) })
}

// ## A corrected planting date

test "a field remembers the date that it was added with, however often that's corrected" {
  var state = planted_state()
  for on in ["2027-01-20", "2027-03-10"] {
    state.set_planted_on("ann", "field", date(on))
    expect state.field("field").first_planted_on() == first_of_february.1
  }
}

// ## The model's steps, on the real State

fn id_of(number: Int) -> Text { number.zero_pad(5) }

fn on_meridian(latitude: Int) -> Position {
  Position { latitude: 50.0 + F64(latitude), longitude: 0.0 }
}

// `plain` is the model as it was before the step.
fn State.take_step(edit self, edit now: Moment, plain: Model, step: Step) {
  count = @stations.size()
  match step {
    :add_station(latitude) => @add_station(id_of(count), "Station", on_meridian(latitude), now)
    :move_station(station, latitude) =>
      @correct_station(id_of(station % count), "Station", on_meridian(latitude))
    :add_field(grower, station, planted) => {
      crop = Crop(maize(), day_numbered(planted))
      field = Field { grower: grower.name, name: "Field", station: id_of(station % count), crop }
      @add_field(id_of(plain.fields.size), field)
    }
    :remove_field(number) => {
      at = number % plain.fields.size
      if not plain.fields[at].is_removed { @remove_field(plain.fields[at].grower.name, id_of(at)) }
    }
    :set_planting(number, planted) => {
      at = number % plain.fields.size
      if not plain.fields[at].is_removed {
        @set_planted_on(plain.fields[at].grower.name, id_of(at), day_numbered(planted))
      }
    }
    :set_warning(number, days) => {
      at = number % plain.fields.size
      if not plain.fields[at].is_removed {
        @set_warn_days(plain.fields[at].grower.name, id_of(at), days)
      }
    }
    :post(station, day, a, b) => {
      temperatures = Temperatures { min: Celsius(min(a, b)), max: Celsius(max(a, b)) }
      @record_reading(
        id_of(station % count),
        day_numbered(day),
        temperatures,
        now,
        1m * plain.backlog_wait.minutes,
      )
    }
    :forty_minutes => now += 40m
    :next_day => now += 24h
  }

  @run_jobs(now)
}

fn State.run_jobs(edit self, now: Moment) {
  for id in @stations.all().keys() {
    if dates.deadline(@station(id).awaited_day) <= now { @close_awaited_day(id) }
  }

  for (held, hold) in @holds.all().to_list() {
    if hold.ends_at <= now { @end_hold(held) }
  }
}

test "totals, stages, their dates and estimates agree with the model after every step" (
  backlog_wait: BacklogWait,
  steps: List<Step>,
) {
  set_time_limit(120s)
  var state = State {}, plain = Model { backlog_wait }, now = at("2027-03-01T09:00:00Z")
  for step in opening + steps {
    state.take_step(edit now, plain, step)
    plain.take_step(step)

    for i, field in plain.fields {
      expect state.fields.has(id_of(i)) != field.is_removed
      stored = state.fields.get(id_of(i)) else continue
      crop = stored.crop
      (halves, estimates) = plain.add_up(field)
      expect crop.total.units == halves * 500 and crop.estimated_days == estimates
      expect crop.stages_reached == field.stages_reached
      expect state.unmeasured_days(stored, now) == plain.unmeasured_days(field)

      (reached, expected) = (state.reached_dates(stored), state.expected_dates(stored))
      for stage in 0..3 {
        expect reached.get(stage) == plain.reached_on(field, stage).map(day_numbered)
        expect expected[stage] == plain.expected_on(field, stage).map(day_numbered)
      }
    }

    for station in 0..plain.latitudes.size {
      for day in 0..=5 {
        source = state.days.get((id_of(station), day_numbered(day)))
          .map(it => it.estimated_from else id_of(station))
        expect source == plain.source(station, day).map(id_of)
      }
    }
  }
}
