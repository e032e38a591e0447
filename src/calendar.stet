// When each of a field's stages came, or is expected. The dates are worked out from the station's
// days whenever they're wanted, so they follow every late reading, estimate and correction.
part of state

// Returns a date for each stage that the field's total reaches.
pub fn State.reached_dates(self, field: Field) -> List<Date> {
  claim if field.adds_up(@days.contents()) {
    field.crop.lists_stages_up_to(result, field.crop.total.units)
  }

  claim every i in 1..result.size { result[i - 1] <= result[i] }

  days = @days_from(field.station, field.crop.planted_on)
  proof season_adds_up(field, @days.contents(), days)
  field.crop.reached_dates(days)
}

// Returns the same for many fields, by id. One change may advance every field, so each station's
// season is read just once.
pub fn State.reached_dates_of(self, ids: [Text]) -> Map<Text, List<Date>> {
  var reached = Map<Text, List<Date>>()
  for station, here in ids.group_by(id => @field(id).station) {
    first = here.map(id => @field(id).crop.planted_on).min() else panic("a group isn't empty")
    days = @days_from(station, first)
    for id in here { reached[id] = @field(id).crop.reached_dates(days) }
  }

  reached
}

// Returns an item for each of the field's stages, which is none if it has no forecast.
pub fn State.expected_dates(self, field: Field) -> List<Date?> {
  crop = field.crop
  pace = forecast.pace(crop.variety, @last_week(field.station))
  crop.variety.stages.map(stage => (try pace).expected_on(crop, stage.threshold))
}

// Returns the latest date that a station has a reading or an estimate of.
fn State.latest_date(self, station: Str) -> Date? {
  claim if result is some(date) { @days.row((station, date)) is not none }

  for row in @days.all().under(station).reversed() { return row.key().1 }
  none
}

// Returns a station's latest day, and any that it has of the six dates before.
fn State.last_week(self, station: Str) -> List<DatedDay> {
  latest = @latest_date(station) else return []
  first = latest.plus_days(1 - forecast.days_in_week) else panic("no record starts in the year 0")
  @days_from(station, first)
}

// Returns a station's days in date order.
fn State.days_from(self, station: Str, first: Date) -> List<DatedDay> {
  claim is_listing(result, @days.contents(), station, first)

  // This walks back from the latest day, since a proof can't tell which rows `from` leaves out.
  var listed = List<DatedDay>()
  for row in @days.all().under(station).reversed() {
    invariant every j in 0..listed.size {
      every i in 0..j { listed[j].0 < listed[i].0 }
    }

    invariant every (date, day) in listed { first <= date and @days.row((station, date)) == day }
    invariant every date: Date {
      if _rest.rows_left().has((station, date)) {
        every (later, _) in listed { date < later }
      } else {
        @days.row((station, date)) is none or any (other, _) in listed { other == date }
      }
    }

    (_, date) = row.key()
    if date < first { break }
    listed.push((date, row.value()))
  }

  listed.reverse()
  listed
}

// ## Terms and lemmas for the claims

// Whether these are just a station's days from `first` on, in date order.
spec fn is_listing(listed: [DatedDay], days: Days, station: Str, first: Date) -> Bool {
  is_in_order(listed)
    and (every (date, day) in listed { first <= date and days.get((station, date)) == day })
    and every date: Date {
      if first <= date and days.get((station, date)) is not none {
        any (other, _) in listed { other == date }
      }
    }
}

// A total is a sum over the whole calendar. This shows that the listed days give the same, by
// taking them away one at a time.
proof fn season_adds_up(field: Field, days: Days, listed: [DatedDay]) {
  require is_listing(listed, days, field.station, field.crop.planted_on)
  claim field.crop.heat_in(listed)
    == sum_of_days(:heat, days, field.station, field.crop.variety, field.crop.planted_on)

  if listed.last() is some((date, _)) {
    fewer = days.without((field.station, date))
    season_adds_up(field, fewer, listed[..listed.size - 1])
    sum_moves_by_one_day(
      :heat, fewer, days, field.station, field.crop.variety, field.crop.planted_on, date,
    )
  }
}
