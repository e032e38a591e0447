// The stored data, and the rules that every change to it has to follow.
import server/saved_state { Tx }
import server/store
import ./heat { Variety }

pub type State { pub varieties: store.Table<Text, Variety> = store.Table() }
pub State is store.Tables

pub const database = saved_state.Database<State>.new()

const max_varieties = 1_000

pub State is saved_state.Stored {
  keeps_members = true
  keeps_jobs = true

  fn rules(_before: State, after: State, edit tx: Tx) {
    // A new table won't compile until it's listed here.
    State { varieties } = after

    tx.guard_rule(
      "varieties are within their quota",
      varieties.size() <= max_varieties,
      message: "There are too many varieties.",
    )
  }
}
