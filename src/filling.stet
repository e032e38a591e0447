// Fills the days that stations have missed, each from the nearest station that measured it.
// deadlines.stet says when a day is missed.
part of state

// Estimates a date afresh for each station that has missed it.
fn State.fill_all(edit self, date: Date) {
  claim @has_days_of(old self) and @follows_days(old self, date)
  claim @has_readings_of(old self, date) and @fields.has_same_origin(old @fields)
  claim every id: Text {
    if (old self).can_be_estimated((id, date)) {
      @is_best_estimate((id, date))
    } else {
      @days.row((id, date)) == (old @days).row((id, date))
    }
  }

  neighbours = @stations_that_measured(date)
  ids = @stations.all().keys()
  for done, other in ids {
    invariant @has_days_of(old self) and @follows_days(old self, date)
    invariant @has_readings_of(old self, date) and @fields.has_same_origin(old @fields)
    invariant every station: Text {
      if ids[..done].has(station)
          and (old self).is_missed((station, date))
          and not neighbours.is_empty() {
        is_estimate_from(neighbours, (old @stations).row(station), @days.row((station, date)))
      } else {
        @days.row((station, date)) == (old @days).row((station, date))
      }
    }

    if @has_missed(other, date) { @fill(other, date, neighbours) }
  }
}

// If no station measured the day, it stays empty until one does.
fn State.fill(edit self, id: Str, date: Date, neighbours: [Neighbour]) {
  claim if neighbours.is_empty() {
    identical(self, old self)
  } else {
    is_estimate_from(neighbours, @stations.row(id), @days.row((id, date)))
  }

  claim every key: DayKey { key == (id, date) or @days.row(key) == (old @days).row(key) }
  claim @follows_days(old self, date) and @leaves_fields_elsewhere(old self, id)
  claim @fields.has_same_origin(old @fields)

  if weather.estimate(@station(id).position, neighbours) is some(day) { @put_day(id, date, day) }
}

// Returns them in the order that they were added, which settles a tie for the nearest.
fn State.stations_that_measured(self, date: Date) -> List<Neighbour> {
  claim @are_neighbours(result, date)

  var found = List<Neighbour>()
  for row in @stations.all() {
    invariant every neighbour in found { @is_neighbour(neighbour, date) }
    invariant every station: Text {
      if @stations.row(station) is not none and @measured((station, date)) is not none {
        _rest.rows_left().has(station) or found.any(neighbour => neighbour.station == station)
      }
    }

    temperatures = @reading(row.key(), date) else continue
    found.push(Neighbour { station: row.key(), position: row.value().position, temperatures })
  }

  found
}
