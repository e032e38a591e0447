// What it means for missed days to be filled. Only proofs use this, and it doesn't call the code
// that decides what to fill, or a slip there would change the rule too.
part of state

// A station's real reading for a date.
spec fn State.measured(self, key: DayKey) -> Temperatures? {
  day = try @days.row(key)
  if day.estimated_from is none { day.temperatures } else { none }
}

// Whether a day is closed at its station, isn't held and has no real reading.
spec fn State.is_missed(self, key: DayKey) -> Bool {
  (id, date) = key
  @stations.row(id) is some(station)
    and station.first_day <= date < station.awaited_day
    and @holds.row(date) is none
    and @measured(key) is none
}

spec fn State.nobody_measured(self, date: Date) -> Bool {
  every id: Text { @stations.row(id) is none or @measured((id, date)) is none }
}

spec fn State.everyone_awaits(self, date: Date) -> Bool {
  every id: Text {
    if @stations.row(id) is some(station) { station.awaited_day <= date }
  }
}

// Whether a day is a copy of a real reading, and names its source. It may be empty only if no
// station measured it.
spec fn State.is_filled(self, key: DayKey) -> Bool {
  (_, date) = key
  match @days.row(key) {
    some(day) =>
      day.estimated_from is some(source) and @measured((source, date)) == day.temperatures
    none => every other: Text { @measured((other, date)) is none }
  }
}

// Whether no station that measured a day is nearer than the one that it's estimated from.
spec fn State.has_nearest_source(self, key: DayKey) -> Bool {
  (id, date) = key
  source = @days.row(key)?.estimated_from else return true
  here = @stations.row(id) else return false
  chosen = @stations.row(source) else return false
  every other: Text {
    if @measured((other, date)) is not none and @stations.row(other) is some(rival) {
      not is_nearer(here.position, rival.position, chosen.position)
    }
  }
}

spec fn is_nearer(here: Position, a: Position, b: Position) -> Bool {
  distance(here, a) is some(to_a) and distance(here, b) is some(to_b) and to_a < to_b
}

// Whether a day is missed, and some station measured it.
spec fn State.can_be_estimated(self, key: DayKey) -> Bool {
  @is_missed(key) and any other: Text {
    @stations.row(other) is not none and @measured((other, key.1)) is not none
  }
}

// Whether a missed day has an estimate, from the nearest station that measured it.
spec fn State.is_best_estimate(self, key: DayKey) -> Bool {
  @is_missed(key) and @days.row(key) is not none and @is_filled(key) and @has_nearest_source(key)
}

// Whether every missed day is filled from the nearest station that measured it, and every other day
// is a real reading of a known station.
spec fn State.missed_days_are_filled(self) -> Bool {
  every key: DayKey {
    if @is_missed(key) {
      @is_filled(key) and @has_nearest_source(key)
    } else if @days.row(key) is some(day) {
      day.estimated_from is none and @stations.row(key.0) is not none
    } else {
      true
    }
  }
}

// Whether every day that `earlier` had is still here, and each real reading is still one.
spec fn State.has_days_of(self, earlier: State) -> Bool {
  every key: DayKey {
    if earlier.days.row(key) is some(was) {
      @days.row(key) is some(now) and (was.is_estimated() or not now.is_estimated())
    }
  }
}

// Whether every station has the same real reading for a date as it had, or still has none.
spec fn State.has_readings_of(self, earlier: State, date: Date) -> Bool {
  every station: Text {
    @measured((station, date)) == earlier.measured((station, date))
  }
}

// Whether these are all the stations that measured a date, with their real readings, and no others.
spec fn State.are_neighbours(self, neighbours: [Neighbour], date: Date) -> Bool {
  (every neighbour in neighbours { @is_neighbour(neighbour, date) }) and every station: Text {
    if @stations.row(station) is not none and @measured((station, date)) is not none {
      neighbours.any(neighbour => neighbour.station == station)
    }
  }
}

spec fn State.is_neighbour(self, neighbour: Neighbour, date: Date) -> Bool {
  @measured((neighbour.station, date)) == neighbour.temperatures
    and @stations.row(neighbour.station) is some(station)
    and identical(station.position, neighbour.position)
}

// Whether a day is estimated from one of these neighbours, and none is nearer to the station.
spec fn is_estimate_from(neighbours: [Neighbour], station: Station?, day: Day?) -> Bool {
  station is some(here) and day is some(estimate) and any source in neighbours {
    estimate.estimated_from == source.station
      and estimate.temperatures == source.temperatures
      and every other in neighbours {
        not is_nearer(here.position, other.position, source.position)
      }
  }
}

// ## Lemmas

proof fn no_date_is_between(date: Date, next: Date) {
  require date.plus_days(1) == next
  claim every other: Date { (other < next) == (other < date or other == date) }

  time.epoch_day_round_trip(date)
  time.date_round_trip_from_day(time.epoch_day(date) + 1)
  prove every other: Date { (other < next) == (other < date or other == date) } by {
    time.epoch_day_round_trip(other)
  }
}
