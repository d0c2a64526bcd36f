// These tests break each rule in `State.rules` on purpose. The routes never do, so nothing else
// would notice if a rule were weakened.
import ./climate { Level, Ranges }
import ./samples { any_climate, cold, stage, warm }

fn tray_in(name: Str, needs: Ranges) -> Tray {
  Tray { sample: "", stages: [stage(1, needs)], cabinet: name }
}

const now = Moment.epoch()

table Caller   | id: Str     | role: Int {
  botanist     | "bea"       | botanist_role
  technician   | "tom"       | technician_role
  cabinet_a    | "cabinet:A" | cabinet_role
  cabinet_e    | "cabinet:E" | cabinet_role
  named_like_a | "cabinet:A" | technician_role
}

fn is_allowed(make_edit: fn(edit State)) -> Bool { not who_may(make_edit).is_empty() }

// Tries an edit on a State in which cabinet A has two places, and holds the cold tray t1. A's last
// report, a minute ago, met t1's needs. Cabinet E is empty.
fn who_may(make_edit: fn(edit State)) -> List<Caller> {
  var before = State {}
  before.cabinets.insert("A", Cabinet { places: 2, limits: any_climate, key_hash: "a" })
  before.cabinets.insert("E", Cabinet { places: 2, limits: any_climate, key_hash: "e" })
  before.record_report(now - 1m, 5)
  before.trays.insert("t1", Tray { ..tray_in("A", cold), met_at: now - 1m })
  var after = copy before
  make_edit(edit after)
  Caller.all.filter(caller => {
    var tx = saved_state.fake_tx(caller.id, now, caller.role)
    saved_state.run_rules(before, after, edit tx)
    tx.broken_rule is none
  })
}

test "a new program suits every tray in the cabinet" {
  expect is_allowed(state => state.edit_cabinet("A", a => { a.program = cold.middle() }))
  expect not is_allowed(state => state.edit_cabinet("A", a => { a.program = warm.middle() }))
}

test "a cabinet has a place for each tray that it holds or expects" {
  expect is_allowed(state => state.trays.insert("t2", tray_in("A", cold)))
  expect not is_allowed(
    state => for label in ["t2", "t3"] { state.trays.insert(label, tray_in("A", cold)) }
  )
  expect not is_allowed(state => state.trays.insert("t2", tray_in("B", cold)))
  expect not is_allowed(state => state.cabinets.remove("A"))
  expect is_allowed(state => state.reservations.put("t2", "A"))
  expect not is_allowed(state => for label in ["t2", "t3"] { state.reservations.put(label, "A") })
}

fn State.record_report(edit self, at: Moment, celsius: Level) {
  @edit_cabinet("A", a => {
    a.last_report = Report { at, reading: samples.reading(celsius) }
  })
}

fn State.edit_t1(edit self, change: fn(edit Tray)) {
  var tray = @tray("t1")
  change(edit tray)
  @trays.put("t1", tray)
}

// Whether t1 may have this progress after a report from A.
fn may_earn(at: Moment, celsius: Level, earned: Duration, met_at: Moment?) -> Bool {
  is_allowed(state => {
    state.record_report(at, celsius)
    state.trays.put("t1", Tray { ..state.tray("t1"), earned, met_at })
  })
}

test "a tray earns time only from a report that meets its needs" {
  expect may_earn(now, 5, 1m, now)
  expect may_earn(now, 20, 0s, none)
  expect not may_earn(now, 20, 1m, none)
  expect not may_earn(now - 1m, 5, 1m, now - 1m)
  expect not may_earn(now - 30s, 5, 30s, now - 30s)
  expect not is_allowed(state => state.edit_t1(t1 => { t1.earned = 1m }))
  expect not is_allowed(state => state.trays.put("t2", Tray { ..tray_in("A", cold), earned: 1m }))
}

test "a report earns exactly the time since the one before, and only once" {
  for earned in [0s, 1m - 1ms, 1m + 1ms, 1h] { expect not may_earn(now, 5, earned, now) }
  expect not may_earn(now, 5, 1m, now - 1m)
}

test "a tray can't miss a bad report" {
  expect not may_earn(now, 20, 0s, now - 1m)
  expect not may_earn(now, 20, 0s, now)
}

test "a tray that arrives, moves or leaves isn't timed from an earlier report" {
  place = each(some("E"), none)
  expect is_allowed(state => state.trays.put("t1", Tray {
    ..state.tray("t1"),
    cabinet: place,
    met_at: none,
  }))

  expect not is_allowed(state => state.trays.put("t1", Tray { ..state.tray("t1"), cabinet: place }))
  expect not is_allowed(state => state.trays.put("t2", Tray { ..state.tray("t1"), cabinet: place }))
}

test "a tray's stages aren't swapped under the time that it has earned" {
  expect not is_allowed(state => state.edit_t1(t1 => { t1.stages = [stage(1, warm)] }))
}

test "only a cabinet reports its own conditions" {
  expect who_may(state => {
    _ = state.take_report("A", Report { at: now, reading: samples.reading(5) })
  }) == [:cabinet_a]
}

test "only botanists add or delete trays, and only technicians move them" {
  expect who_may(state => state.trays.insert("t2", Tray { sample: "", stages: [stage(1, cold)] }))
    == [:botanist]
  expect who_may(state => state.trays.remove("t1")) == [:botanist]
  expect who_may(state => state.take_out("t1")) == [:technician, :named_like_a]
}

test "there are at most 200 cabinets, and 10,000 trays that wait for one" {
  extra = each(0, 1)
  expect (extra == 0) == is_allowed(
    state => for i in 2..200 + extra {
      state.cabinets.insert("c{i}", Cabinet { places: 1, limits: any_climate, key_hash: "{i}" })
    }
  )

  expect (extra == 0) == is_allowed(
    state => for i in 0..10_000 + extra {
      state.trays.insert("w{i}", Tray { sample: "", stages: [stage(1, cold)] })
    }
  )
}
