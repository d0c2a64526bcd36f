// These tests break each rule in `State.rules` on purpose. The routes never do, so nothing else
// would notice if a rule were weakened.
import ./climate { Level, Ranges }
import ./samples { any_climate, cold, stage, warm }

fn tray_in(name: Str, needs: Ranges) -> Tray {
  Tray { sample: "", stages: [stage(1, needs)], cabinet: name }
}

// Tries an edit on a State in which cabinet A has two places, and holds the cold tray t1.
fn is_allowed(make_edit: fn(edit State)) -> Bool {
  var before = State {}
  before.cabinets.insert("A", Cabinet { places: 2, limits: any_climate, key_hash: "a" })
  before.trays.insert("t1", tray_in("A", cold))
  var after = copy before, tx = saved_state.fake_tx("", Moment.epoch())
  make_edit(edit after)
  saved_state.run_rules(before, after, edit tx)
  tx.broken_rule is none
}

test "a new program suits every tray in the cabinet" {
  expect is_allowed(state => state.edit_cabinet("A", a => { a.program = cold.middle() }))
  expect not is_allowed(state => state.edit_cabinet("A", a => { a.program = warm.middle() }))
}

test "a cabinet has a place for each tray that it holds or expects" {
  expect is_allowed(state => state.trays.insert("t2", tray_in("A", cold)))
  expect not is_allowed(
    state => for label in ["t2", "t3"] { state.trays.insert(label, tray_in("A", cold)) }
  )
  expect not is_allowed(state => state.trays.insert("t2", tray_in("B", cold)))
  expect not is_allowed(state => state.cabinets.remove("A"))
  expect is_allowed(state => state.reservations.put("t2", "A"))
  expect not is_allowed(state => for label in ["t2", "t3"] { state.reservations.put(label, "A") })
}

fn State.earn_after_report(edit self, at: Moment, celsius: Level) {
  @edit_cabinet("A", a => {
    a.last_report = Report { at, reading: samples.reading(celsius) }
  })

  @trays.put("t1", Tray { ..@tray("t1"), earned: 1m })
}

test "a tray earns time only from a report that meets its needs" {
  now = Moment.epoch()
  expect is_allowed(state => state.earn_after_report(now, 5))
  expect not is_allowed(state => state.earn_after_report(now, 20))
  expect not is_allowed(state => state.earn_after_report(now - 1m, 5))
  expect not is_allowed(state => state.trays.put("t1", Tray { ..state.tray("t1"), earned: 1m }))
  expect not is_allowed(state => state.trays.put("t2", Tray { ..state.tray("t1"), earned: 1m }))
}

test "there are at most 200 cabinets, and 10,000 trays that wait for one" {
  extra = each(0, 1)
  expect (extra == 0) == is_allowed(
    state => for i in 1..200 + extra {
      state.cabinets.insert("c{i}", Cabinet { places: 1, limits: any_climate, key_hash: "{i}" })
    }
  )

  expect (extra == 0) == is_allowed(
    state => for i in 0..10_000 + extra {
      state.trays.insert("w{i}", Tray { sample: "", stages: [stage(1, cold)] })
    }
  )
}
