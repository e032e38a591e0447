// Each station's record: how it starts, and the readings that go into it.
part of state

// Adds a station, whose record starts with its neighbours' days from the past year.
pub fn State.add_station(edit self, id: Str, name: Name, position: Position, now: Moment) {
  claim @stations.row(id) is some(added)
    and added.first_day == dates.first_day_on_record(now)
    and (now < dates.deadline(added.awaited_day) or any other: Text {
      (old @stations).row(other) is some(behind) and behind.awaited_day <= added.awaited_day
    })

  claim @has_days_of(old self) and @has_fields_of(old self)
  claim if (old self).fields_are_up_to_date() {
    @fields_are_up_to_date() and @stages_follow_totals(old self)
  }

  claim if (old self).totals_add_up() { @totals_add_up() }
  claim if (old self).missed_days_are_filled() { @missed_days_are_filled() }

  first_day = dates.first_day_on_record(now)
  others_await = @earliest_awaited_day()
  @stations.insert(id, Station { name, position, first_day, awaited_day: first_day })
  while new_station_closes(@station(id).awaited_day, others_await, now) {
    invariant @has_days_of(old self) and @has_fields_of(old self)

    @close_awaited_day(id)
  }
}

// Saves a station's reading, in place of anything that it had for that date. It may be a better
// source for the stations that missed that date, so their estimates are made again. But a date's
// first reading may begin a hold, which puts that off.
pub fn State.record_reading(
  edit self,
  id: Str,
  date: Date,
  temperatures: Temperatures,
  now: Moment,
  backlog_wait: Duration,
) {
  proved require @stations.row(id) is not none
  claim @days.row((id, date)) == Day { temperatures }
  claim identical(@stations, old @stations)
  claim @has_days_of(old self) and @fields.has_same_origin(old @fields)

  // A date's first reading holds it for the backlog wait if it's late, or until its deadline if a
  // wrong clock has closed it. No other reading changes its hold.
  spec held_until = (old @holds).row(date)?.ends_at else now
  claim @holds.differs_only_at(old @holds, date)
  claim @holds.row(date)
    == if not (old self).nobody_measured(date) {
      (old @holds).row(date)
    } else if backlog_wait > 0s and dates.deadline(date) <= now {
      some(Hold { ends_at: max(now + backlog_wait, held_until) })
    } else if now < dates.deadline(date) and not (old self).everyone_awaits(date) {
      some(Hold { ends_at: max(dates.deadline(date), held_until) })
    } else {
      (old @holds).row(date)
    }

  // While the date is held, a reading changes no other station's day, and so none of its fields.
  claim if @holds.row(date) is not none {
    every other: Text {
      other == id or @days.row((other, date)) == (old @days).row((other, date))
    }
  }

  // No station gets its first estimate of a date before the deadline, whatever the clock once said.
  claim if (old self).missed_days_are_filled() and now < dates.deadline(date) {
    every other: Text {
      other == id or (old @days).row((other, date)) is not none or @days.row((other, date)) is none
    }
  }

  // Each station that missed the date is filled from the nearest, and no other's day changes.
  claim if (old self).missed_days_are_filled() {
    every other: Text {
      if @is_missed((other, date)) {
        @is_filled((other, date)) and @has_nearest_source((other, date))
      } else {
        other == id or @days.row((other, date)) == (old @days).row((other, date))
      }
    }
  }

  claim if (old self).missed_days_are_filled() { @missed_days_are_filled() }

  // Every field, here or at a station whose estimate changed, moves by its own day's difference.
  claim @follows_days(old self, date)
  claim if (old self).totals_add_up() { @totals_add_up() } by {
    totals_still_add_up(old self, self, date)
  }

  if not @has_any_reading(date) { @hold_for_first_reading(date, now, backlog_wait) }
  @put_day(id, date, Day { temperatures })
  @fill_all(date)
}

fn State.reading(self, id: Str, date: Date) -> Temperatures? {
  day = try @days.get((id, date))
  if day.is_estimated() { none } else { day.temperatures }
}

fn State.has_any_reading(self, date: Date) -> Bool {
  claim result != @nobody_measured(date)

  for row in @stations.all() {
    if @reading(row.key(), date) is not none { return true }
  }

  false
}
