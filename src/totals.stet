// Keeps each field's total in step with its station's days. Its stage follows, in `Crop.count`.
part of state

// Saves one day, and counts it in each of the station's fields, in place of the one before.
fn State.put_day(edit self, station: Str, date: Date, day: Day) {
  spec replaced = (old @days).row((station, date))
  claim @days.row((station, date)) == day
  claim @days.differs_only_at(old @days, (station, date))
  claim @fields.has_same_origin(old @fields)

  // Each of the station's fields moves by that day's difference, and no other field changes.
  claim every id: Text {
    match (old @fields).row(id) {
      some(was) if was.station == station => moved_by_day(was, @fields.row(id), date, day, replaced)
      untouched => @fields.row(id) == untouched
    }
  }

  earlier = @days.get((station, date))
  if earlier == day { return }

  @days.put((station, date), day)
  ids = @fields.all_with_key(it => it.station, station).keys()
  for done, id in ids {
    invariant every other: Text {
      match (old @fields).row(other) {
        some(was) if ids[..done].has(other) =>
          moved_by_day(was, @fields.row(other), date, day, replaced)
        untouched => @fields.row(other) == untouched
      }
    }

    _ = @fields.update(id, field => field.crop.count(date, day, replaces: earlier))
  }
}

// Works out a field's figures from all of its station's days. The total only rises on the way, so
// it brings on no stage that the final total wouldn't.
fn State.count_afresh(self, edit field: Field) {
  claim identical(field, Field { ..old field, crop: field.crop })
  claim (old field).is_same_planting(field) and field.adds_up(@days.contents())
  claim field.crop.has_advanced_from((old field).crop.stages_reached)
  claim field.crop.stages_reached >= (old field).crop.stages_reached

  field.crop.forget_days()
  spec var counted = Days()  // the days that the walk has passed
  for row in @days.all().under(field.station) {
    invariant (old field).is_same_planting(field) and field.adds_up(counted)
    invariant field.crop.has_advanced_from((old field).crop.stages_reached)
    invariant every date: Date {
      counted.get((field.station, date))
        == if _rest.rows_left().has((field.station, date)) {
          none
        } else {
          @days.row((field.station, date))
        }
    }

    (_, date) = row.key()
    spec was = field
    spec earlier = counted
    field.crop.count(date, row.value(), replaces: none)
    spec counted = counted.with_entry((field.station, date), row.value())
    proof field_still_adds_up(was, field, earlier, counted, date)
  }

  proof field_still_adds_up(field, field, counted, @days.contents(), field.crop.planted_on)
}

fn State.count_fields_afresh(edit self, stations: Set<Text>) {
  claim identical(@stations, old @stations) and identical(@days, old @days)
  claim @fields.has_same_origin(old @fields)
  claim every id: Text {
    match (old @fields).row(id) {
      some(was) if stations.has(was.station) => @is_counted_afresh(was, @fields.row(id))
      untouched => @fields.row(id) == untouched
    }
  }

  ids = @fields.all().keys()
  for done, id in ids {
    invariant every other: Text {
      match (old @fields).row(other) {
        some(was) if ids[..done].has(other) and stations.has(was.station) =>
          (old self).is_counted_afresh(was, @fields.row(other))
        untouched => @fields.row(other) == untouched
      }
    }

    if @fields.get(id) is some(found) and stations.has(found.station) {
      var field = found
      @count_afresh(edit field)
      @fields.put(id, field)
    }
  }
}

// Returns how many of a field's dates are past their deadline, and have neither a reading nor an
// estimate. It goes by the clock, since the job that closes dates may be behind.
pub fn State.unmeasured_days(self, field: Field, now: Moment) -> Int {
  Field { station, crop, .. } = field
  awaited = dates.first_awaited_day(now)
  if awaited <= crop.planted_on { return 0 }

  known = @days.all().from((station, crop.planted_on)).before((station, awaited)).count()
  time.days_between(crop.planted_on, awaited) - known
}
