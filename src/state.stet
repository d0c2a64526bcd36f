// The stored data, and the rules that every change to it has to pass.
import error
import server/saved_state { Tx }
import server/store
import ./cabinet { Cabinet }
import ./climate { Program }
import ./reading { Report }
import ./tray { Tray }

const max_cabinets = 200

pub type State {
  // by name
  pub cabinets: store.Table<Text, Cabinet, store.InMemory, CabinetIndexes> = store.Table(),
  pub trays: store.Table<Text, Tray> = store.Table(),  // by label
}

pub State is store.Tables

pub const database = saved_state.Database<State>.new()

pub data CabinetIndexes { key_hash: store.Index<Text> }

CabinetIndexes is store.Indexes<Text, Cabinet> {
  fn add_keys(edit self, _name: Text, cabinet: Cabinet) { @key_hash.add_unique(cabinet.key_hash) }
}

pub fn State.cabinet(self, name: Str) -> Cabinet {
  @cabinets.get(name) else fail error.new(404, code: "no_such_cabinet")
}

pub fn State.cabinet_with_key(self, hash: Str) -> Text? {
  (name, _) = try @cabinets.find(it => it.key_hash, hash)
  name
}

pub fn State.tray(self, label: Str) -> Tray {
  @trays.get(label) else fail error.new(404, code: "no_such_tray")
}

// Records a cabinet's report, and returns its next program.
pub fn State.take_report(edit self, name: Str, report: Report) -> Program? {
  var cabinet = @cabinet(name)
  cabinet.last_report = report
  program = climate.choose_program(cabinet.limits, [])
  cabinet.program = program else cabinet.program
  @cabinets.put(name, cabinet)
  program
}

pub State is saved_state.Stored {
  // A cabinet's key may be replaced while one of its requests is under way.
  fn check_caller(self, user: saved_state.AppUser, _now: Moment) {
    hash = user.key_hash else return
    if @cabinet_with_key(hash) is none { fail error.new(401, code: "key_replaced") }
  }

  fn rules(_before: State, after: State, edit tx: Tx) {
    State { cabinets, trays: _ } = after

    tx.guard_rule(
      "there are at most 200 cabinets",
      cabinets.size() <= max_cabinets,
      message: "There are too many cabinets.",
    )
  }
}
