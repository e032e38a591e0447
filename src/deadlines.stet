// When a date is first estimated.
//
// 1. A station *awaits* a date until its *deadline*, at noon UTC on the next day, and then *closes*
//    it.
// 2. A date can also be *held*, for all stations at once, so that they have time to send it. That
//    happens when its first reading is late, when the service starts, and after a wrong clock.
// 3. A station has *missed* a date that's closed, isn't held and has no reading there. Just those
//    are estimated.
//
// The *backlog wait* is the setting for how long a hold usually lasts.
part of state

fn State.has_missed(self, id: Str, date: Date) -> Bool {
  claim result == @is_missed((id, date))

  station = @station(id)
  station.first_day <= date < station.awaited_day
    and @reading(id, date) is none
    and not @holds.has(date)
}

// ## The setting and the job

pub data BacklogWait { duration: Duration }

const longest_backlog_wait = 24h

pub fn backlog_wait_from_env() -> BacklogWait {
  seconds = settings.int("BACKLOG_WAIT", min: 0, max: longest_backlog_wait.seconds()) else 3_600
  BacklogWait { duration: Duration.from_seconds(seconds) }
}

// Closes each date at its deadline, and ends each hold when it's due, until the server stops.
pub fn keep_deadlines() {
  backlog_wait = settings.Given<BacklogWait>.get().duration
  database.change(rules.no_caller(), (state, tx) => {
    state.restart_mistimed_holds(tx.now, backlog_wait)
    state.hold_for_start(tx.now, backlog_wait)
  })

  // No station could post while the service was down, so first they get the whole backlog wait.
  // That's timed by the steady clock, since the machine's own may be put right just after a start.
  if tasks.sleep(backlog_wait) is not :woke { return }

  // If the clock was ahead at the start, so are the holds that were made then.
  database.change(rules.no_caller(), (state, tx) => {
    state.restart_mistimed_holds(tx.now, backlog_wait)
  })

  _ = tasks.all(() => close_days_when_due(), () => end_holds_when_due())
}

// ## Closing a date

fn close_days_when_due() {
  jobs.when_due(
    database,
    state => state.stations.times(it => it.deadline),
    (state, _, id) => { state.close_awaited_day(id) },
  )
}

// Closes the date that a station awaits, and fills it if it's then missed.
fn State.close_awaited_day(edit self, id: Str) {
  spec closed = (old self).station(id).awaited_day

  // Only that day can change, and never a real reading. The station then awaits the next one.
  claim every key: DayKey {
    key == (id, closed) or @days.row(key) == (old @days).row(key)
  }

  claim every day: Date { @has_readings_of(old self, day) }
  claim @stations.differs_only_at(old @stations, id)
  claim @stations.row(id) is some(now)
    and (old @stations).row(id) is some(was)
    and closed.plus_days(1) == now.awaited_day
    and identical(now, Station { ..was, awaited_day: now.awaited_day })

  claim if (old self).missed_days_are_filled() { @missed_days_are_filled() }

  claim @follows_days(old self, closed) and @leaves_fields_elsewhere(old self, id)
  claim if (old self).totals_add_up() { @totals_add_up() } by {
    totals_still_add_up(old self, self, closed)
  }

  station = @station(id)
  date = station.awaited_day
  awaited_day = date.plus_days(1) else panic("the clock is before the year 10000")
  proof no_date_is_between(date, awaited_day)
  @stations.put(id, Station { ..station, awaited_day })
  if @has_missed(id, date) {
    neighbours = @stations_that_measured(date)
    @fill(id, date, neighbours)
    prove @are_neighbours(neighbours, date)
    prove neighbours.is_empty() or @has_nearest_source((id, date))
  }
}

// A new station closes each date that's past its deadline. But it doesn't get ahead of the others,
// which close none just after a start.
fn new_station_closes(date: Date, others_await: Date?, now: Moment) -> Bool {
  is_ahead = others_await is some(earliest) and earliest <= date
  dates.deadline(date) <= now and not is_ahead
}

// Returns the first date that some station has yet to close, if there are any stations.
fn State.earliest_awaited_day(self) -> Date? {
  claim if result is some(date) {
    any id: Text { @stations.row(id)?.awaited_day == date }
  }

  @stations.all().values().min_by(station => station.awaited_day)?.awaited_day
}

// ## Beginning a hold

// If a date's first reading is late, the other stations may be about to send their backlogs too.
fn State.hold_for_first_reading(edit self, date: Date, now: Moment, backlog_wait: Duration) {
  deadline = dates.deadline(date)
  if backlog_wait > 0s and deadline <= now { @hold(date, now + backlog_wait) }

  // Only a clock that was once ahead can have closed a date before its deadline.
  if now < deadline and @is_closed_anywhere(date) { @hold(date, deadline) }
}

// Holds each date that could otherwise be first estimated within the backlog wait. The holds are
// saved, so they last even if the service is started again with a shorter one.
fn State.hold_for_start(edit self, now: Moment, backlog_wait: Duration) {
  claim identical(self, State { ..old self, holds: @holds })
  claim @holds.has_same_origin(old @holds)
  claim if (old self).missed_days_are_filled() { @missed_days_are_filled() }

  if backlog_wait == 0s { return }

  ends_at = now + backlog_wait
  next = dates.first_awaited_day(now)
  first = min(@earliest_awaited_day() else next, next)
  for date in @holds.all().keys() + first.through(dates.first_awaited_day(ends_at)) {
    if dates.deadline(date) < ends_at and not @has_any_estimate(date) { @hold(date, ends_at) }
  }
}

// Holds a date until `ends_at`, unless it's already held for longer.
fn State.hold(edit self, date: Date, ends_at: Moment) {
  if @holds.get(date) is some(hold) and ends_at <= hold.ends_at { return }
  @holds.put(date, Hold { ends_at })
}

fn State.is_closed_anywhere(self, date: Date) -> Bool {
  claim result != @everyone_awaits(date)

  for row in @stations.all() {
    if date < row.value().awaited_day { return true }
  }

  false
}

fn State.has_any_estimate(self, date: Date) -> Bool {
  claim result or every id: Text {
    @stations.row(id) is none or @days.row((id, date))?.estimated_from is none
  }

  for row in @stations.all() {
    if @days.get((row.key(), date)) is some(day) and day.is_estimated() { return true }
  }

  false
}

// ## Ending a hold

fn end_holds_when_due() {
  jobs.when_due(
    database,
    state => state.holds.times(it => it.end),
    (state, _, date) => { state.end_hold(date) },
  )
}

// Ends a date's hold, and fills it at each station that has then missed it.
fn State.end_hold(edit self, date: Date) {
  claim @holds.row(date) is none and @holds.differs_only_at(old @holds, date)
  claim @has_readings_of(old self, date)
  claim @has_days_of(old self) and @fields.has_same_origin(old @fields)
  claim if (old self).missed_days_are_filled() { @missed_days_are_filled() }

  claim @follows_days(old self, date)
  claim if (old self).totals_add_up() { @totals_add_up() } by {
    totals_still_add_up(old self, self, date)
  }

  @holds.remove(date)
  @fill_all(date)
}

// No backlog wait is over a day, so a hold that ends later than that comes from a wrong clock. It
// begins again, and still lasts until its date's deadline.
fn State.restart_mistimed_holds(edit self, now: Moment, backlog_wait: Duration) {
  claim identical(self, State { ..old self, holds: @holds })
  claim @holds.has_same_origin(old @holds)
  claim every date: Date {
    (@holds.row(date) is none) == ((old @holds).row(date) is none)
  }

  for date in @holds.all().keys() {
    if @holds.get(date) is some(hold) and hold.ends_at > now + longest_backlog_wait {
      @holds.put(date, Hold { ends_at: max(now + backlog_wait, dates.deadline(date)) })
    }
  }
}
