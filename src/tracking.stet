// Keeps each field's crop in step with the days at its station.
part of state

// Saves a station's reading, in place of anything that it had for that date.
pub fn State.record_reading(edit self, day: Day) { @put_day(day) }

// Every day is saved through this, so that no field misses one or counts one twice.
fn State.put_day(edit self, day: Day) {
  earlier = @days.get(day.key())
  if earlier == day { return }

  @days.put(day.key(), day)
  for id in @fields.all_with_key(it => it.station, day.station).keys() {
    _ = @fields.update(id, field => field.crop.count(day, replaces: earlier))
  }
}

// Adds a field whose crop is new, and counts the days that its station already has.
pub fn State.add_field(edit self, id: Str, take field: Field) {
  for row in @days.all().under(field.station) { field.crop.count(row.value(), replaces: none) }
  @fields.insert(id, field)
}

// Another grower's field gets 404, as if it didn't exist.
pub fn State.field_of(self, grower: Str, id: Str) -> Field {
  claim if succeeds { result.grower == grower }

  field = error.found(@fields.get(id))
  if field.grower != grower { fail error.not_found() }
  field
}

pub fn State.remove_field(edit self, grower: Str, id: Str) {
  _ = @field_of(grower, id)
  @fields.remove(id)
}

pub fn State.remove_fields_of(edit self, grower: Str) {
  for id in @fields.all_with_key(it => it.grower, grower).keys() { @fields.remove(id) }
}
