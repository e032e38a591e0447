// The stored data, and the rules that every change to it has to follow.
import error
import time { Date }
import server/saved_state { Tx }
import server/store
import ./geography { Position }
import ./heat { Name, Variety }
import ./weather { Day }

pub data Station { name: Name, position: Position, first_day: Date }

pub fn Station.check_on_record(self, date: Date) {
  if date < @first_day {
    fail error.bad_request("that's before the station's first day", code: "before_first_day")
  }
}

pub type State {
  pub varieties: store.Table<Text, Variety> = store.Table(),
  pub stations: store.Table<Text, Station> = store.Table(),
  pub days: store.Table<(Text, Date), Day> = store.Table(),  // by station and date
}

pub State is store.Tables

pub const database = saved_state.Database<State>.new()

const max_varieties = 1_000
const max_stations = 500

pub State is saved_state.Stored {
  keeps_members = true
  keeps_jobs = true

  fn rules(_before: State, after: State, edit tx: Tx) {
    // A new table won't compile until it's listed here.
    State { varieties, stations, days: _ } = after

    tx.guard_rule(
      "varieties are within their quota",
      varieties.size() <= max_varieties,
      message: "There are too many varieties.",
    )

    tx.guard_rule(
      "stations are within their quota",
      stations.size() <= max_stations,
      message: "There are too many stations.",
    )
  }
}
