// The stored data. The parts find and change its rows, and state/rules.stet lists the rules that
// every change has to pass.
part state/lookups, state/changes, state/hours, state/planning, state/reporting, state/counting
part state/rules, state/cabinet_rules, state/tray_rules, state/record_rules, state/role_rules

import error
import server/saved_state { Tx }
import server/store
import ./access { botanist_role, cabinet_id, cabinet_role, technician_role }
import ./cabinet { Cabinet }
import ./climate { Program, Ranges }
import ./lapse { Lapse }
import ./planner { Move, Plan, Site }
import ./reading { Report }
import ./record { Closed, Interruption, Period, Spell }
import ./room { Room }
import ./tray { Hours, Summary, Tray, continues_record, resumes_record }

pub type State {
  // Cabinets are found by name, and trays by label.
  pub cabinets: store.Table<Text, Cabinet, store.InMemory, CabinetIndexes> = store.Table(),
  pub trays: store.Table<Text, Tray, store.InMemory, TrayIndexes> = store.Table(),
  // The cabinet that the last plan sends each tray to, by the tray's label.
  pub reservations: store.Table<Text, Text, store.InMemory, ReservationIndexes> = store.Table(),
  // The closed part of each tray's record, by its label and a number that counts from 0.
  pub spells: store.Table<(Text, Int), Spell> = store.Table(),
  pub interruptions: store.Table<(Text, Int), Interruption> = store.Table(),
}

pub State is store.Tables

pub const database = saved_state.Database<State>.new()

pub data CabinetIndexes { key_hash: store.Index<Text> }

CabinetIndexes is store.Indexes<Text, Cabinet> {
  fn add_keys(edit self, _name: Text, cabinet: Cabinet) { @key_hash.add_unique(cabinet.key_hash) }
}

pub data TrayIndexes { cabinet: store.Index<Text>, is_waiting: store.Index<Bool> }

TrayIndexes is store.Indexes<Text, Tray> {
  fn add_keys(edit self, _label: Text, tray: Tray) {
    if tray.cabinet is some(name) { @cabinet.add(name) }
    if tray.cabinet is none and not tray.is_finished() { @is_waiting.add(true) }
  }
}

pub data ReservationIndexes { cabinet: store.Index<Text> }

ReservationIndexes is store.Indexes<Text, Text> {
  fn add_keys(edit self, _label: Text, name: Text) { @cabinet.add(name) }
}
