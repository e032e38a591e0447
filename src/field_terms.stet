// What it means for a field to be in the right stage, or to be left alone. Only proofs use this.
part of state

// Whether each field is in just the stages that it was in `earlier`, and those that its total now
// reaches. So no stage is entered early or late.
spec fn State.stages_follow_totals(self, earlier: State) -> Bool {
  every id: Text {
    if @fields.row(id) is some(field) {
      field.crop.has_advanced_from(earlier.fields.row(id)?.crop.stages_reached else 0)
    }
  }
}

// Whether every field is at a known station, and in each stage that its total reaches.
spec fn State.fields_are_up_to_date(self) -> Bool {
  every id: Text {
    if @fields.row(id) is some(field) {
      @stations.row(field.station) is not none and field.crop.is_up_to_date()
    }
  }
}

// Whether it has just the fields that `earlier` had, and none has gone back a stage.
spec fn State.has_fields_of(self, earlier: State) -> Bool {
  every id: Text {
    match (earlier.fields.row(id), @fields.row(id)) {
      (some(was), some(now)) =>
        was.is_same_planting(now) and now.crop.stages_reached >= was.crop.stages_reached
      (was, now) => was is none and now is none
    }
  }
}

// Whether the fields at every other station are just as they were.
spec fn State.leaves_fields_elsewhere(self, earlier: State, station: Str) -> Bool {
  every id: Text {
    if earlier.fields.row(id) is some(was) and was.station != station { @fields.row(id) == was }
  }
}

// Whether any change to a field's planting date has left every day as it was, and every other field
// too, but for its record of warnings.
spec fn State.sets_planting_alone(self, earlier: State) -> Bool {
  every id: Text {
    if earlier.fields.row(id) is some(was)
        and @fields.row(id) is some(now)
        and was.crop.planted_on != now.crop.planted_on {
      identical(@days, earlier.days) and every other: Text {
        other == id or match (earlier.fields.row(other), @fields.row(other)) {
          (some(left), some(right)) => identical(right, Field { ..left, warned: right.warned })
          (left, right) => left is none and right is none
        }
      }
    }
  }
}
