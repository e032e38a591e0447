// What a grower can do to their own fields: add, edit and remove them.
part of state

// Adds a field whose crop is new, and counts the days that its station already has.
pub fn State.add_field(edit self, id: Str, take field: Field) {
  proved require field.crop.stages_reached == 0
  claim @fields.row(id) is some(added)
    and (old field).is_same_planting(added)
    and added.adds_up(@days.contents())
    and added.crop.has_advanced_from(0)
  claim @fields.differs_only_at(old @fields, id)

  @count_afresh(edit field)
  @fields.insert(id, field)
}

pub fn State.set_warn_days(edit self, grower: Str, id: Str, warn_days: WarnDays) {
  @fields.put(id, Field { ..@field_of(grower, id), warn_days })
}

// The field keeps the stages that it has entered or been warned of, whatever its new total is.
pub fn State.set_planted_on(edit self, grower: Str, id: Str, planted_on: Date) {
  // Its own grower may set any date that's on record, and a refusal changes nothing.
  claim succeeds
    == ((old @fields).row(id) is some(was)
      and was.grower == grower
      and (old @stations).row(was.station) is some(station)
      and station.first_day <= planted_on)
  claim if fails { identical(self, old self) }

  // Nothing changes but that field's date, and what follows from it.
  claim identical(self, State { ..old self, fields: @fields })
  claim @fields.differs_only_at(old @fields, id) and @fields.has_same_origin(old @fields)
  claim if succeeds {
    (old @fields).row(id) is some(was)
      and @fields.row(id) is some(now)
      and now.crop.planted_on == planted_on
      and now.crop.variety == was.crop.variety
      and identical(now, Field { ..was, crop: now.crop, corrected_from: was.first_planted_on() })
      and now.adds_up(@days.contents())
      and now.crop.has_advanced_from(was.crop.stages_reached)
      and now.crop.stages_reached >= was.crop.stages_reached
  }

  var field = @field_of(grower, id)
  @station(field.station).check_on_record(planted_on)

  field.corrected_from = field.first_planted_on()
  field.crop.set_planted_on(planted_on)
  @count_afresh(edit field)
  @fields.put(id, field)
}

pub fn State.remove_field(edit self, grower: Str, id: Str) {
  _ = @field_of(grower, id)
  @fields.remove(id)
}

pub fn State.remove_fields_of(edit self, grower: Str) {
  for id in @fields.all_with_key(it => it.grower, grower).keys() {
    invariant every other: Text {
      @fields.row(other) is none or @fields.row(other) == (old @fields).row(other)
    }

    @fields.remove(id)
  }
}
