// Which dates are held back from being estimated, and until when.
part of state

pub const longest_wait = 24h

// For a start of the service. Holds each date that's still waiting, so that its wait lasts for at
// least `wait` from now, even if the service is started again with a shorter one.
pub fn State.extend_waits(edit self, now: Moment, wait: Duration) {
  claim identical(self, State { ..old self, holds: @holds })
  claim @holds.has_same_origin(old @holds)
  claim if (old self).missed_days_are_filled() { @missed_days_are_filled() }

  if wait == 0s { return }

  ends_at = now + wait
  next = dates.first_awaited_day(now)
  first = min(@earliest_awaited_day() else next, next)
  for date in @holds.all().keys() + first.through(dates.first_awaited_day(ends_at)) {
    if dates.missed_at(date) < ends_at and not @has_any_estimate(date) { @hold(date, ends_at) }
  }
}

// No wait is over a day, so one that ends later than that was timed by a wrong clock. It begins
// again, and still lasts until its date's noon.
pub fn State.restart_mistimed_waits(edit self, now: Moment, wait: Duration) {
  claim identical(self, State { ..old self, holds: @holds })
  claim @holds.has_same_origin(old @holds)
  claim every date: Date {
    (@holds.row(date) is none) == ((old @holds).row(date) is none)
  }

  for date in @holds.all().keys() {
    if @holds.get(date) is some(hold) and hold.ends_at > now + longest_wait {
      @holds.put(date, Hold { ends_at: max(now + wait, dates.missed_at(date)) })
    }
  }
}

// Holds a date until `ends_at`, unless it's already held for longer.
fn State.hold(edit self, date: Date, ends_at: Moment) {
  if @holds.get(date) is some(hold) and ends_at <= hold.ends_at { return }
  @holds.put(date, Hold { ends_at })
}

// Returns the first day whose noon has yet to take effect at some station, if there are any.
fn State.earliest_awaited_day(self) -> Date? {
  claim if result is some(date) {
    any id: Text { @stations.row(id)?.awaited_day == date }
  }

  @stations.all().values().min_by(station => station.awaited_day)?.awaited_day
}

fn State.is_closed_anywhere(self, date: Date) -> Bool {
  claim result != @everyone_awaits(date)

  for row in @stations.all() {
    if date < row.value().awaited_day { return true }
  }

  false
}

fn State.has_any_estimate(self, date: Date) -> Bool {
  claim result or every id: Text {
    @stations.row(id) is none or @days.row((id, date))?.estimated_from is none
  }

  for row in @stations.all() {
    if @days.get((row.key(), date)) is some(day) and day.is_estimated() { return true }
  }

  false
}
