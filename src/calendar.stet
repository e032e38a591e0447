// When each of a field's stages came, or is expected. The dates are worked out from the station's
// days whenever they're wanted, so they follow every late reading, estimate and correction.
part of state

// Returns a date for each stage that the field's total reaches.
pub fn State.reached_dates(self, field: Field) -> List<Date> {
  field.crop.reached_dates(@days_from(field.station, field.crop.planted_on))
}

// Returns the same for many fields, by id. One change may advance every field, so each station's
// season is read just once.
pub fn State.reached_dates_of(self, ids: [Text]) -> Map<Text, List<Date>> {
  var reached = Map<Text, List<Date>>()
  for station, here in ids.group_by(id => @field(id).station) {
    first = here.map(id => @field(id).crop.planted_on).min() else panic("a group isn't empty")
    days = @days_from(station, first)
    for id in here { reached[id] = @field(id).crop.reached_dates(days) }
  }

  reached
}

// Returns an item for each of the field's stages, which is none if it has no forecast.
pub fn State.expected_dates(self, field: Field) -> List<Date?> {
  crop = field.crop
  pace = forecast.pace(crop.variety, @last_week(field.station))
  crop.variety.stages.map(stage => (try pace).expected_on(crop, stage.threshold))
}

// Returns a station's latest day, and any that it has of the six dates before.
fn State.last_week(self, station: Str) -> List<DatedDay> {
  [(_, latest)] = @days.all().under(station).reversed().limit(1).keys() else return []
  first = latest.plus_days(1 - forecast.days_in_week) else panic("no record starts in the year 0")
  @days_from(station, first)
}

// Returns a station's days in date order.
fn State.days_from(self, station: Str, first: Date) -> List<DatedDay> {
  @days.all().under(station).from((station, first)).to_list().map((((_, date), day)) => (date, day))
}
