// What it means for a field to be in the right stage. Only proofs use this.
part of state

// Whether each field is in just the stages that it was in `earlier`, and those that its total now
// reaches. So no stage is entered early or late.
spec fn State.stages_follow_totals(self, earlier: State) -> Bool {
  every id: Text {
    if @fields.row(id) is some(field) {
      field.crop.has_advanced_from(earlier.fields.row(id)?.crop.stages_reached else 0)
    }
  }
}

// Whether every field is at a known station, and in each stage that its total reaches.
spec fn State.fields_are_up_to_date(self) -> Bool {
  every id: Text {
    if @fields.row(id) is some(field) {
      @stations.row(field.station) is not none and field.crop.is_up_to_date()
    }
  }
}
