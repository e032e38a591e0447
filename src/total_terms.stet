// What it means for a field's figures to be right, and why they stay so. Only proofs use this.
part of state

type DayKey = (Text, Date)  // a station and a date
type Days = SpecMap<DayKey, Day>

// Whether every field's total, and its count of estimates, is the sum over its station's days.
spec fn State.totals_add_up(self) -> Bool {
  every id: Text {
    if @fields.row(id) is some(field) { field.adds_up(@days.contents()) }
  }
}

spec fn Field.adds_up(self, days: Days) -> Bool {
  @crop.total.units == sum_of_days(:heat, days, @station, @crop.variety, @crop.planted_on)
    and @crop.estimated_days
      == sum_of_days(:estimates, days, @station, @crop.variety, @crop.planted_on)
}

// Goes through the whole calendar, and counts each date once.
spec fn sum_of_days(
  figure: Figure,
  days: Days,
  station: Str,
  variety: Variety,
  planted_on: Date,
) -> Int {
  opaque
  calendar().sum(date => share(figure, variety, planted_on, date, days.get((station, date))))
}

spec type Figure = heat | estimates

// What one day adds to one of a crop's figures.
spec fn share(figure: Figure, variety: Variety, planted_on: Date, date: Date, day: Day?) -> Int {
  known = day else return 0
  if date < planted_on { return 0 }
  match figure {
    :heat => variety.exact_units(known.temperatures)
    :estimates => if known.estimated_from is none { 0 } else { 1 }
  }
}

const first_day_number = -719_528  // 0000-01-01
const last_day_number = 2_932_896  // 9999-12-31

spec fn calendar() -> [Date] {
  opaque
  range_list(first_day_number, last_day_number + 1).map(number => time.date_of_epoch_day(number))
}

// Whether only this date's days have changed, and every field has moved by the difference at its
// own station.
spec fn State.follows_days(self, earlier: State, date: Date) -> Bool {
  (every key: DayKey { key.1 == date or @days.row(key) == earlier.days.row(key) })
    and every id: Text {
      match earlier.fields.row(id) {
        some(was) => moved_by_day(
          was,
          @fields.row(id),
          date,
          @days.row((was.station, date)),
          earlier.days.row((was.station, date)),
        )
        none => @fields.row(id) is none
      }
    }
}

// Whether a field's figures have moved by just the difference between two days for one date.
spec fn moved_by_day(was: Field, now: Field?, date: Date, day: Day?, replaced: Day?) -> Bool {
  variety = was.crop.variety
  planted_on = was.crop.planted_on
  now is some(field)
    and was.is_same_planting(field)
    and field.crop.total.units - was.crop.total.units
      == share(:heat, variety, planted_on, date, day)
        - share(:heat, variety, planted_on, date, replaced)
    and field.crop.estimated_days - was.crop.estimated_days
      == share(:estimates, variety, planted_on, date, day)
        - share(:estimates, variety, planted_on, date, replaced)
    and field.crop.stages_reached >= was.crop.stages_reached
    and (if was.crop.is_up_to_date() { field.crop.has_advanced_from(was.crop.stages_reached) })
}

// Whether a field now has just what its station's days add, and the stages that follow from that.
spec fn State.is_counted_afresh(self, was: Field, now: Field?) -> Bool {
  now is some(field)
    and was.is_same_planting(field)
    and field.adds_up(@days.contents())
    and field.crop.has_advanced_from(was.crop.stages_reached)
    and field.crop.stages_reached >= was.crop.stages_reached
}

// ## Lemmas

proof fn calendar_has_each_date_once(date: Date) {
  claim 0 <= time.epoch_day(date) - first_day_number < calendar().size
  claim every i, other in calendar() {
    (other == date) == (i == time.epoch_day(date) - first_day_number)
  }

  // Each date has its own day number, which is its place in the calendar.
  time.epoch_day_round_trip(date)
}

proof fn sum_moves_by_one_day(
  figure: Figure,
  was: Days,
  now: Days,
  station: Str,
  variety: Variety,
  planted_on: Date,
  date: Date,
) {
  require every other: Date {
    other == date or now.get((station, other)) == was.get((station, other))
  }

  claim sum_of_days(figure, now, station, variety, planted_on)
      - sum_of_days(figure, was, station, variety, planted_on)
    == share(figure, variety, planted_on, date, now.get((station, date)))
      - share(figure, variety, planted_on, date, was.get((station, date)))

  calendar_has_each_date_once(date)
}

proof fn field_still_adds_up(was: Field, now: Field, old_days: Days, days: Days, date: Date) {
  require was.adds_up(old_days)
  require every other: Date {
    other == date or days.get((was.station, other)) == old_days.get((was.station, other))
  }

  require moved_by_day(
    was,
    now,
    date,
    days.get((was.station, date)),
    old_days.get((was.station, date)),
  )
  claim now.adds_up(days)

  sum_moves_by_one_day(
    :heat, old_days, days, was.station, was.crop.variety, was.crop.planted_on, date,
  )
  sum_moves_by_one_day(
    :estimates, old_days, days, was.station, was.crop.variety, was.crop.planted_on, date,
  )
}

proof fn totals_still_add_up(before: State, after: State, date: Date) {
  require after.follows_days(before, date)
  claim if before.totals_add_up() { after.totals_add_up() }

  if before.totals_add_up() {
    prove every id: Text {
      if after.fields.row(id) is some(field) { field.adds_up(after.days.contents()) }
    } by {
      if before.fields.row(id) is some(was) and after.fields.row(id) is some(now) {
        field_still_adds_up(was, now, before.days.contents(), after.days.contents(), date)
      }
    }
  }
}
