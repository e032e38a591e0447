// Which of a field's stages are due a warning.
part of state

pub type DueStage = (Size, Date)  // its place among the variety's stages, and when it's expected

// A station that's further behind may be partway through a backlog, so its forecast warns nobody.
const max_days_behind = 2

// Returns the fields that want warnings, at each station whose days a change has edited. A day
// before planting doesn't edit the field, but it does move the pace.
pub fn State.fields_to_check(self, before: State) -> List<Text> {
  var stations = Set<Text>()
  _ = @days.all_changes(before.days, ((station, _), _, _) => {
    stations.add(station)
    true
  })

  var found = List<Text>()
  for station in stations {
    for row in @fields.all_with_key(it => it.station, station) {
      if row.read(field => field.warn_days > 0) { found.push(row.key()) }
    }
  }

  found
}

// Returns the stages that are due a warning, in order, and records that they've had it.
pub fn State.take_due_stages(edit self, id: Str, today: Date) -> List<DueStage> {
  claim @only_adds_warnings(old self)
  claim every (stage, _) in result { @is_first_warning(old self, id, stage) }
  claim every i in 1..result.size { result[i - 1].0 < result[i].0 }

  // Nobody is warned who didn't ask, or of a date that's past or further ahead than they asked.
  claim every (_, date) in result {
    @fields.row(id) is some(field)
      and field.warn_days > 0
      and 0 <= time.epoch_day(date) - time.epoch_day(today) <= field.warn_days
  }

  // No warning rests on days that are all over two days old, and one that's withheld isn't used up.
  claim result.is_empty()
    or (@fields.row(id) is some(field) and any date: Date {
      @days.row((field.station, date)) is not none
        and time.epoch_day(today) - time.epoch_day(date) <= 2
    })

  claim if result.is_empty() { identical(self, old self) }

  var field = @field(id)
  latest = @latest_date(field.station) else return []
  if time.days_between(latest, today) > max_days_behind { return [] }

  var due = List<DueStage>()
  for stage, expected in @expected_dates(field) {
    if expected is some(date) and field.is_due_warning(stage, date, today) {
      due.push((stage, date))
    }
  }

  if not due.is_empty() {
    field.warned += due.map(((stage, _)) => stage)
    @fields.put(id, field)
  }

  due
}

fn Field.is_due_warning(self, stage: Size, expected_on: Date, today: Date) -> Bool {
  @warn_days > 0
    and stage >= @crop.stages_reached
    and not @warned.has(stage)
    and 0 <= time.days_between(today, expected_on) <= @warn_days
}

// ## Terms for the claims

// Whether all is as it was in `earlier`, except that more stages may have had a warning. So no
// total or stage has changed.
pub spec fn State.only_adds_warnings(self, earlier: State) -> Bool {
  identical(self, State { ..earlier, fields: @fields })
    and @fields.has_same_origin(earlier.fields)
    and every id: Text {
      match (earlier.fields.row(id), @fields.row(id)) {
        (some(was), some(now)) => identical(now, Field { ..was, warned: now.warned })
          and every stage in was.warned { now.warned.has(stage) }
        (was, now) => was is none and now is none
      }
    }
}

// Whether a stage that isn't entered, and had no warning in `earlier`, is now recorded as warned.
pub spec fn State.is_first_warning(self, earlier: State, id: Str, stage: Int) -> Bool {
  earlier.fields.row(id) is some(was)
    and @fields.row(id) is some(now)
    and stage >= now.crop.stages_reached
    and not was.warned.has(stage)
    and now.warned.has(stage)
}
