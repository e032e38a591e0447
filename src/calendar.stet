// When each of a field's stages came. It's worked out from the station's days whenever it's wanted,
// so it follows every late reading, estimate and correction.
part of state

// Returns a date for each stage that the field's total reaches.
pub fn State.reached_dates(self, field: Field) -> List<Date> {
  field.crop.reached_dates(@days_from(field.station, field.crop.planted_on))
}

// Returns a station's days in date order.
fn State.days_from(self, station: Str, first: Date) -> List<DatedDay> {
  @days.all().under(station).from((station, first)).to_list().map((((_, date), day)) => (date, day))
}
