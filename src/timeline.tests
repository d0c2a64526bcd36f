// Steps that go straight to a State, with no server, so their times are exact.
import ./cabinet { Cabinet }
import ./climate { Level }
import ./reading { Report }
import ./samples { no_lamps }
import ./state { State }
import ./tray { Stages, Tray }

// A time of day in UTC. Hours from 24 on are later days'.
pub fn at(hour: Int, minute: Int) -> Moment { Moment.epoch() + hour * 1h + minute * 1m }

pub fn add_cabinet(edit state: State, name: Str, first_report: Moment) {
  state.cabinets.insert(name, Cabinet { places: 2, limits: no_lamps, key_hash: name })
  report(edit state, name, 20, first_report)
}

// Returns a bank whose one cabinet, A, is given these trays five minutes after its first report.
pub fn holding(trays: [(Text, Stages)], since: Moment = at(8, 55)) -> State {
  var state = State {}
  add_cabinet(edit state, "A", since - 5m)
  for (label, stages) in trays {
    state.trays.insert(label, Tray { sample: "", stages })
    state.put_in(label, "A", since)
  }

  state
}

pub fn report(edit state: State, name: Str, celsius: Level, now: Moment) {
  _ = state.take_report(name, Report { at: now, reading: samples.reading(celsius) })
}

// Has a cabinet report at `first`, and then every ten minutes up to `last`.
pub fn run(edit state: State, name: Str, celsius: Level, first: Moment, last: Moment) {
  for step in 0..=(last - first) / 10m { report(edit state, name, celsius, first + step * 10m) }
}
