// Corrects a station's position, and the estimates and totals that came from the wrong one.
part of state

// All the estimates are made again before any field is counted. If they were counted one by one, a
// total could reach a stage on the way that neither the old days nor the new ones add up to.
pub fn State.correct_station(edit self, id: Str, name: Name, position: Position) {
  claim every date: Date { @has_readings_of(old self, date) }
  claim @has_days_of(old self) and @has_fields_of(old self)
  claim @fields.has_same_origin(old @fields)
  claim if (old self).fields_are_up_to_date() {
    @fields_are_up_to_date() and @stages_follow_totals(old self)
  }

  claim if (old self).totals_add_up() { @totals_add_up() }
  claim if (old self).missed_days_are_filled() { @missed_days_are_filled() }

  station = error.found(@stations.get(id))
  @stations.put(id, Station { ..station, name, position })

  spec moved = self
  doubtful = @doubtful_estimates(id)
  dates = doubtful.keys()
  var changed = Set<Text>()
  for done, date in dates {
    invariant identical(@stations, moved.stations) and identical(@fields, moved.fields)
    invariant every day: Date { @has_readings_of(moved, day) }
    invariant every key: DayKey {
      @days.row(key) == moved.days.row(key) or (changed.has(key.0) and @is_best_estimate(key))
    }

    invariant every key: DayKey {
      if dates[..done].has(key.1) and is_listed(doubtful, key) and moved.can_be_estimated(key) {
        @is_best_estimate(key)
      }
    }

    @estimate_again(date, doubtful.get(date) else panic("it's one of the keys"), edit changed)
  }

  @count_fields_afresh(changed)

  // The other fields still add up, since no day changed at their stations.
  prove every field_id: Text {
    if (old self).totals_add_up() and @fields.row(field_id) is some(field) {
      field.adds_up(@days.contents())
    }
  } by {
    if (old self).totals_add_up()
        and @fields.row(field_id) is some(field)
        and not changed.has(field.station) {
      field_still_adds_up(
        field,
        field,
        (old @days).contents(),
        @days.contents(),
        field.crop.planted_on,
      )
    }
  }
}

// Returns the stations whose estimate for each date may depend on where this station is. Those are
// its own, and any whose source is no nearer than it.
fn State.doubtful_estimates(self, id: Str) -> Map<Date, List<Text>> {
  claim every key: DayKey {
    if @may_depend_on(id, key) { is_listed(result, key) }
  }

  var found = Map<Date, List<Text>>()
  for row in @days.all() {
    invariant every key: DayKey {
      if @may_depend_on(id, key) { _rest.rows_left().has(key) or is_listed(found, key) }
    }

    source = row.value().estimated_from else continue
    (station, date) = row.key()
    if station == id or (@reading(id, date) is not none and @is_as_near(station, id, source)) {
      found.get_or_insert(date, []).push(station)
    }
  }

  found
}

fn State.is_as_near(self, from: Str, rival: Str, source: Str) -> Bool {
  here = @station(from).position
  metres_between(here, @station(rival).position) <= metres_between(here, @station(source).position)
}

// Adds each station whose day changes to `changed`. Its fields then have to be counted afresh.
fn State.estimate_again(edit self, date: Date, ids: [Text], edit changed: Set<Text>) {
  claim identical(@stations, old @stations) and identical(@fields, old @fields)
  claim every day: Date { @has_readings_of(old self, day) }
  claim every id: Text {
    if (old changed).has(id) { changed.has(id) }
  }

  claim every key: DayKey {
    @days.row(key) == (old @days).row(key) or (changed.has(key.0) and @is_best_estimate(key))
  }

  claim every id in ids {
    if (old self).can_be_estimated((id, date)) { @is_best_estimate((id, date)) }
  }

  neighbours = @stations_that_measured(date)
  for done, id in ids {
    invariant identical(@stations, old @stations) and identical(@fields, old @fields)
    invariant every day: Date { @has_readings_of(old self, day) }
    invariant every other: Text {
      if (old changed).has(other) { changed.has(other) }
    }

    invariant every key: DayKey { @days.row(key) == (old @days).row(key) or changed.has(key.0) }

    invariant every key: DayKey {
      if key.1 == date
          and ids[..done].has(key.0)
          and (old self).is_missed(key)
          and not neighbours.is_empty() {
        is_estimate_from(neighbours, (old @stations).row(key.0), @days.row(key))
      } else {
        @days.row(key) == (old @days).row(key)
      }
    }

    if @has_missed(id, date)
        and weather.estimate(@station(id).position, neighbours) is some(day)
        and @days.get((id, date)) != day {
      @days.put((id, date), day)
      changed.add(id)
    }
  }
}

// ## Terms for the claims

spec fn is_listed(estimates: Map<Date, List<Text>>, key: DayKey) -> Bool {
  estimates.get(key.1) is some(stations) and stations.has(key.0)
}

spec fn State.may_depend_on(self, id: Str, key: DayKey) -> Bool {
  (station, date) = key
  source = @days.row(key)?.estimated_from else return false
  if station == id { return true }
  here = @stations.row(station) else return false
  rival = @stations.row(id) else return false
  chosen = @stations.row(source) else return false
  @measured((id, date)) is not none
    and not is_nearer(here.position, chosen.position, rival.position)
}
