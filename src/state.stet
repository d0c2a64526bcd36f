// The stored data, and the rules that every change to it has to pass.
import server/saved_state { Tx }
import server/store
import ./cabinet { Cabinet }

const max_cabinets = 200

pub type State { pub cabinets: store.Table<Text, Cabinet> = store.Table() }  // by name
pub State is store.Tables

pub const database = saved_state.Database<State>.new()

pub State is saved_state.Stored {
  fn rules(_before: State, after: State, edit tx: Tx) {
    State { cabinets } = after

    tx.guard_rule(
      "there are at most 200 cabinets",
      cabinets.size() <= max_cabinets,
      message: "There are too many cabinets.",
    )
  }
}
