// The stored data, and the rules that every change to it has to pass.
import error
import server/saved_state { Tx }
import server/store
import ./cabinet { Cabinet }
import ./tray { Tray }

const max_cabinets = 200

pub type State {
  pub cabinets: store.Table<Text, Cabinet> = store.Table(),  // by name
  pub trays: store.Table<Text, Tray> = store.Table(),        // by label
}

pub State is store.Tables

pub const database = saved_state.Database<State>.new()

pub fn State.tray(self, label: Str) -> Tray {
  @trays.get(label) else fail error.new(404, code: "no_such_tray")
}

pub State is saved_state.Stored {
  fn rules(_before: State, after: State, edit tx: Tx) {
    State { cabinets, trays: _ } = after

    tx.guard_rule(
      "there are at most 200 cabinets",
      cabinets.size() <= max_cabinets,
      message: "There are too many cabinets.",
    )
  }
}
