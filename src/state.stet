// The stored data, and the rules that every change to it has to follow.
import server/saved_state { Tx }
import server/store
import ./geography { Position }
import ./heat { Name, Variety }

pub data Station { name: Name, position: Position }

pub type State {
  pub varieties: store.Table<Text, Variety> = store.Table(),
  pub stations: store.Table<Text, Station> = store.Table(),
}

pub State is store.Tables

pub const database = saved_state.Database<State>.new()

const max_varieties = 1_000
const max_stations = 500

pub State is saved_state.Stored {
  keeps_members = true
  keeps_jobs = true

  fn rules(_before: State, after: State, edit tx: Tx) {
    // A new table won't compile until it's listed here.
    State { varieties, stations } = after

    tx.guard_rule(
      "varieties are within their quota",
      varieties.size() <= max_varieties,
      message: "There are too many varieties.",
    )

    tx.guard_rule(
      "stations are within their quota",
      stations.size() <= max_stations,
      message: "There are too many stations.",
    )
  }
}
