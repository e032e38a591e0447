// The stored data, and the rules that every change to it has to follow. Each part has one job.
// Those that end in _terms define what the claims say, and only proofs use them.
part records, deadlines, filling, corrections, totals, field_edits, privacy, calendar, warnings
part change_rules, field_terms, filling_terms, total_terms

import error
import settings
import tasks
import time { Date }
import server/jobs
import server/rules
import server/saved_state { Tx }
import server/store
import ./crop { Crop }
import ./dates
import ./forecast
import ./geography { Position, distance, metres_between }
import ./heat { Name, Temperatures, Variety }
import ./stage_mail
import ./warning_mail
import ./weather { DatedDay, Day, Neighbour, is_in_order }

// `awaited_day` is the first date that it hasn't closed. That doesn't go back with the clock.
pub data Station { name: Name, position: Position, first_day: Date, awaited_day: Date }

pub fn Station.check_on_record(self, date: Date) {
  if date < @first_day {
    fail error.bad_request("that's before the station's first day", code: "before_first_day")
  }
}

pub data StationIndexes { deadline: store.Due }

pub StationIndexes is store.Indexes<Text, Station> {
  fn add_keys(edit self, _id: Text, station: Station) {
    @deadline.add(dates.deadline(station.awaited_day))
  }
}

// A held date is estimated for no station. deadlines.stet says when a hold begins and ends.
pub data Hold { ends_at: Moment }

pub data HoldIndexes { end: store.Due }

pub HoldIndexes is store.Indexes<Date, Hold> {
  fn add_keys(edit self, _date: Date, hold: Hold) { @end.add(hold.ends_at) }
}

// How long before a stage its grower wants a warning. With 0 there are none.
pub type WarnDays = Int where 0 <= it <= 30

pub data Field {
  grower: Text,
  name: Name,
  station: Text,
  crop: Crop,
  warn_days: WarnDays = 0,
  warned: List<Size> = [],  // the stages that have had a warning, which can come in any order

  // The planting date that it was added with, once that's been corrected. It's kept only for
  // `first_planted_on`, and so only for emails that an older release queued.
  corrected_from: Date? = none,
}

// Returns the planting date that the field was added with. Only an email that an older release
// queued needs this, since each newer one has its own copy of the date.
pub fn Field.first_planted_on(self) -> Date { @corrected_from else @crop.planted_on }

// Compares what's fixed for as long as a field exists.
fn Field.is_same_field(self, other: Field) -> Bool {
  @grower == other.grower and @station == other.station and @crop.variety == other.crop.variety
}

fn Field.is_same_planting(self, other: Field) -> Bool {
  @is_same_field(other) and @crop.planted_on == other.crop.planted_on
}

pub data FieldIndexes { grower: store.Index<Text>, station: store.Index<Text> }

pub FieldIndexes is store.Indexes<Text, Field> {
  fn add_keys(edit self, _id: Text, field: Field) {
    @grower.add(field.grower)
    @station.add(field.station)
  }
}

// Stations, days, holds and fields have to change together, so only this module edits them.
pub type State {
  pub varieties: store.Table<Text, Variety> = store.Table(),
  pub former_offices: store.Table<Text, ()> = store.Table(),  // by the account's id
  pub readonly stations: store.Table<Text, Station, store.InMemory, StationIndexes> = store.Table(),
  pub readonly days: store.Table<(Text, Date), Day> = store.Table(),  // by station and date
  pub readonly holds: store.Table<Date, Hold, store.InMemory, HoldIndexes> = store.Table(),
  pub readonly fields: store.Table<Text, Field, store.InMemory, FieldIndexes> = store.Table(),
}

pub State is store.Tables

pub const database = saved_state.Database<State>.new()

// For an id that the service itself has stored.
pub fn State.station(self, id: Str) -> Station {
  @stations.get(id) else panic("stations are never removed")
}

// For an id that was found in this same state.
pub fn State.field(self, id: Str) -> Field { @fields.get(id) else panic("that field is there") }

pub State is saved_state.Stored {
  keeps_members = true
  keeps_jobs = true

  fn add_to_change(before: State, edit after: State, edit tx: Tx) {
    proved require after.fields.has_same_origin(before.fields)

    claim any stage_mail.queue_for_change(was, now, _) returned _ {
      identical(was, before) and identical(now, after)
    }

    warning_mail.warn_for_change(before, edit after, edit tx)
    stage_mail.queue_for_change(before, after, edit tx)
  }

  fn rules(before: State, after: State, edit tx: Tx) {
    // A new table won't compile until it's listed here.
    State { varieties: _, former_offices: _, stations: _, days: _, holds: _, fields: _ } = after

    check_day_rules(before, after, edit tx)
    check_field_rules(before, after, edit tx)
    check_quotas(after, edit tx)

    // These are about rows that a change may not read, so they're proved and never run.
    if not tx.skips_proof {
      proved require if before.totals_add_up() { after.totals_add_up() }
      proved require if before.fields_are_up_to_date() { after.fields_are_up_to_date() }
      proved require if before.fields_are_up_to_date() { after.stages_follow_totals(before) }
      proved require if before.missed_days_are_filled() { after.missed_days_are_filled() }
      proved require after.sets_planting_alone(before)
    }
  }
}

// A new service starts out with all that `rules` proves every change to keep.
pub proof fn new_state_is_valid() {
  claim State {}.totals_add_up() and State {}.fields_are_up_to_date()
  claim State {}.missed_days_are_filled()
}
