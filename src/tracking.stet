// Fills the days that stations miss, and keeps each field's crop in step with its station's days.
part of state

// Adds a station, whose record starts with its neighbours' days from the past year.
pub fn State.add_station(edit self, id: Str, name: Name, position: Position, now: Moment) {
  claim @stations.row(id) is some(added)
    and added.first_day == dates.first_day_on_record(now)
    and (now < dates.deadline(added.awaited_day) or any other: Text {
      (old @stations).row(other) is some(behind) and behind.awaited_day <= added.awaited_day
    })

  claim @has_days_of(old self) and @has_fields_of(old self)
  claim if (old self).fields_are_up_to_date() {
    @fields_are_up_to_date() and @stages_follow_totals(old self)
  }

  claim if (old self).totals_add_up() { @totals_add_up() }
  claim if (old self).missed_days_are_filled() { @missed_days_are_filled() }

  first_day = dates.first_day_on_record(now)
  others_await = @earliest_awaited_day()
  @stations.insert(id, Station { name, position, first_day, awaited_day: first_day })
  while new_station_closes(@station(id).awaited_day, others_await, now) {
    invariant @has_days_of(old self) and @has_fields_of(old self)

    @close_awaited_day(id)
  }
}

// For an id that the service itself has stored.
pub fn State.station(self, id: Str) -> Station {
  @stations.get(id) else panic("stations are never removed")
}

// Saves a station's reading, in place of anything that it had for that date. It may be a better
// source for the stations that missed that date, so their estimates are made again. But a date's
// first reading may begin a hold, which puts that off.
pub fn State.record_reading(
  edit self,
  id: Str,
  date: Date,
  temperatures: Temperatures,
  now: Moment,
  backlog_wait: Duration,
) {
  proved require @stations.row(id) is not none
  claim @days.row((id, date)) == Day { temperatures }
  claim identical(@stations, old @stations)
  claim @has_days_of(old self) and @fields.has_same_origin(old @fields)

  // A date's first reading holds it for the backlog wait if it's late, or until its deadline if a
  // wrong clock has closed it. No other reading changes its hold.
  spec held_until = (old @holds).row(date)?.ends_at else now
  claim @holds.differs_only_at(old @holds, date)
  claim @holds.row(date)
    == if not (old self).nobody_measured(date) {
      (old @holds).row(date)
    } else if backlog_wait > 0s and dates.deadline(date) <= now {
      some(Hold { ends_at: max(now + backlog_wait, held_until) })
    } else if now < dates.deadline(date) and not (old self).everyone_awaits(date) {
      some(Hold { ends_at: max(dates.deadline(date), held_until) })
    } else {
      (old @holds).row(date)
    }

  // While the date is held, a reading changes no other station's day, and so none of its fields.
  claim if @holds.row(date) is not none {
    every other: Text {
      other == id or @days.row((other, date)) == (old @days).row((other, date))
    }
  }

  // No station gets its first estimate of a date before the deadline, whatever the clock once said.
  claim if (old self).missed_days_are_filled() and now < dates.deadline(date) {
    every other: Text {
      other == id or (old @days).row((other, date)) is not none or @days.row((other, date)) is none
    }
  }

  // Each station that missed the date is filled from the nearest, and no other's day changes.
  claim if (old self).missed_days_are_filled() {
    every other: Text {
      if @is_missed((other, date)) {
        @is_filled((other, date)) and @has_nearest_source((other, date))
      } else {
        other == id or @days.row((other, date)) == (old @days).row((other, date))
      }
    }
  }

  claim if (old self).missed_days_are_filled() { @missed_days_are_filled() }

  // Every field, here or at a station whose estimate changed, moves by its own day's difference.
  claim @follows_days(old self, date)
  claim if (old self).totals_add_up() { @totals_add_up() } by {
    totals_still_add_up(old self, self, date)
  }

  if not @has_any_reading(date) { @hold_for_first_reading(date, now, backlog_wait) }
  @put_day(id, date, Day { temperatures })
  @fill_all(date)
}

// Estimates a date afresh for each station that has missed it.
fn State.fill_all(edit self, date: Date) {
  claim @has_days_of(old self) and @follows_days(old self, date)
  claim @has_readings_of(old self, date) and @fields.has_same_origin(old @fields)
  claim every id: Text {
    if (old self).can_be_estimated((id, date)) {
      @is_best_estimate((id, date))
    } else {
      @days.row((id, date)) == (old @days).row((id, date))
    }
  }

  neighbours = @stations_that_measured(date)
  ids = @stations.all().keys()
  for done, other in ids {
    invariant @has_days_of(old self) and @follows_days(old self, date)
    invariant @has_readings_of(old self, date) and @fields.has_same_origin(old @fields)
    invariant every station: Text {
      if ids[..done].has(station)
          and (old self).is_missed((station, date))
          and not neighbours.is_empty() {
        is_estimate_from(neighbours, (old @stations).row(station), @days.row((station, date)))
      } else {
        @days.row((station, date)) == (old @days).row((station, date))
      }
    }

    if @has_missed(other, date) { @fill(other, date, neighbours) }
  }
}

fn State.has_any_reading(self, date: Date) -> Bool {
  claim result != @nobody_measured(date)

  for row in @stations.all() {
    if @reading(row.key(), date) is not none { return true }
  }

  false
}

fn State.reading(self, id: Str, date: Date) -> Temperatures? {
  day = try @days.get((id, date))
  if day.is_estimated() { none } else { day.temperatures }
}

// Returns them in the order that they were added, which settles a tie for the nearest.
fn State.stations_that_measured(self, date: Date) -> List<Neighbour> {
  claim @are_neighbours(result, date)

  var found = List<Neighbour>()
  for row in @stations.all() {
    invariant every neighbour in found { @is_neighbour(neighbour, date) }
    invariant every station: Text {
      if @stations.row(station) is not none and @measured((station, date)) is not none {
        _rest.rows_left().has(station) or found.any(neighbour => neighbour.station == station)
      }
    }

    temperatures = @reading(row.key(), date) else continue
    found.push(Neighbour { station: row.key(), position: row.value().position, temperatures })
  }

  found
}

// If no station measured the day, it stays empty until one does.
fn State.fill(edit self, id: Str, date: Date, neighbours: [Neighbour]) {
  claim if neighbours.is_empty() {
    identical(self, old self)
  } else {
    is_estimate_from(neighbours, @stations.row(id), @days.row((id, date)))
  }

  claim every key: DayKey { key == (id, date) or @days.row(key) == (old @days).row(key) }
  claim @follows_days(old self, date) and @leaves_fields_elsewhere(old self, id)
  claim @fields.has_same_origin(old @fields)

  if weather.estimate(@station(id).position, neighbours) is some(day) { @put_day(id, date, day) }
}

// Saves one day, and counts it in each of the station's fields, in place of the one before.
fn State.put_day(edit self, station: Str, date: Date, day: Day) {
  spec replaced = (old @days).row((station, date))
  claim @days.row((station, date)) == day
  claim @days.differs_only_at(old @days, (station, date))
  claim @fields.has_same_origin(old @fields)

  // Each of the station's fields moves by that day's difference, and no other field changes.
  claim every id: Text {
    match (old @fields).row(id) {
      some(was) if was.station == station => moved_by_day(was, @fields.row(id), date, day, replaced)
      untouched => @fields.row(id) == untouched
    }
  }

  earlier = @days.get((station, date))
  if earlier == day { return }

  @days.put((station, date), day)
  ids = @fields.all_with_key(it => it.station, station).keys()
  for done, id in ids {
    invariant every other: Text {
      match (old @fields).row(other) {
        some(was) if ids[..done].has(other) =>
          moved_by_day(was, @fields.row(other), date, day, replaced)
        untouched => @fields.row(other) == untouched
      }
    }

    _ = @fields.update(id, field => field.crop.count(date, day, replaces: earlier))
  }
}

// Adds a field whose crop is new, and counts the days that its station already has.
pub fn State.add_field(edit self, id: Str, take field: Field) {
  proved require field.crop.stages_reached == 0
  claim @fields.row(id) is some(added)
    and (old field).is_same_planting(added)
    and added.adds_up(@days.contents())
    and added.crop.has_advanced_from(0)
  claim @fields.differs_only_at(old @fields, id)

  @count_afresh(edit field)
  @fields.insert(id, field)
}

// Works out a field's figures from all of its station's days. The total only rises on the way, so
// it brings on no stage that the final total wouldn't.
fn State.count_afresh(self, edit field: Field) {
  claim identical(field, Field { ..old field, crop: field.crop })
  claim (old field).is_same_planting(field) and field.adds_up(@days.contents())
  claim field.crop.has_advanced_from((old field).crop.stages_reached)
  claim field.crop.stages_reached >= (old field).crop.stages_reached

  field.crop.forget_days()
  spec var counted = Days()  // the days that the walk has passed
  for row in @days.all().under(field.station) {
    invariant (old field).is_same_planting(field) and field.adds_up(counted)
    invariant field.crop.has_advanced_from((old field).crop.stages_reached)
    invariant every date: Date {
      counted.get((field.station, date))
        == if _rest.rows_left().has((field.station, date)) {
          none
        } else {
          @days.row((field.station, date))
        }
    }

    (_, date) = row.key()
    spec was = field
    spec earlier = counted
    field.crop.count(date, row.value(), replaces: none)
    spec counted = counted.with_entry((field.station, date), row.value())
    proof field_still_adds_up(was, field, earlier, counted, date)
  }

  proof field_still_adds_up(field, field, counted, @days.contents(), field.crop.planted_on)
}

// Returns how many of a field's dates are past their deadline, and have neither a reading nor an
// estimate. It goes by the clock, since the job at noon may be behind.
pub fn State.unmeasured_days(self, field: Field, now: Moment) -> Int {
  Field { station, crop, .. } = field
  awaited = dates.first_awaited_day(now)
  if awaited <= crop.planted_on { return 0 }

  known = @days.all().from((station, crop.planted_on)).before((station, awaited)).count()
  time.days_between(crop.planted_on, awaited) - known
}

// For an id that was found in this same state.
pub fn State.field(self, id: Str) -> Field { @fields.get(id) else panic("that field is there") }

// Another grower's field gets 404, as if it didn't exist.
pub fn State.field_of(self, grower: Str, id: Str) -> Field {
  claim succeeds == (@fields.row(id)?.grower == grower)
  claim if succeeds { result.grower == grower and @fields.row(id) == result }

  field = error.found(@fields.get(id))
  if field.grower != grower { fail error.not_found() }
  field
}

pub fn State.set_warn_days(edit self, grower: Str, id: Str, warn_days: WarnDays) {
  @fields.put(id, Field { ..@field_of(grower, id), warn_days })
}

// The field keeps the stages that it has entered or been warned of, whatever its new total is.
pub fn State.set_planted_on(edit self, grower: Str, id: Str, planted_on: Date) {
  // Its own grower may set any date that's on record, and a refusal changes nothing.
  claim succeeds
    == ((old @fields).row(id) is some(was)
      and was.grower == grower
      and (old @stations).row(was.station) is some(station)
      and station.first_day <= planted_on)
  claim if fails { identical(self, old self) }

  // Nothing changes but that field's date, and what follows from it.
  claim identical(self, State { ..old self, fields: @fields })
  claim @fields.differs_only_at(old @fields, id) and @fields.has_same_origin(old @fields)
  claim if succeeds {
    (old @fields).row(id) is some(was)
      and @fields.row(id) is some(now)
      and now.crop.planted_on == planted_on
      and now.crop.variety == was.crop.variety
      and identical(now, Field { ..was, crop: now.crop, corrected_from: was.first_planted_on() })
      and now.adds_up(@days.contents())
      and now.crop.has_advanced_from(was.crop.stages_reached)
      and now.crop.stages_reached >= was.crop.stages_reached
  }

  var field = @field_of(grower, id)
  @station(field.station).check_on_record(planted_on)

  field.corrected_from = field.first_planted_on()
  field.crop.set_planted_on(planted_on)
  @count_afresh(edit field)
  @fields.put(id, field)
}

pub fn State.remove_field(edit self, grower: Str, id: Str) {
  _ = @field_of(grower, id)
  @fields.remove(id)
}

pub fn State.remove_fields_of(edit self, grower: Str) {
  for id in @fields.all_with_key(it => it.grower, grower).keys() {
    invariant every other: Text {
      @fields.row(other) is none or @fields.row(other) == (old @fields).row(other)
    }

    @fields.remove(id)
  }
}
