// These tests break each rule in `State.rules` on purpose. The routes never do, so nothing else
// would notice if a rule were weakened.
import ../climate { Level, Ranges }
import ../samples { any_climate, cold, stage, warm }

fn tray_in(name: Str, needs: Ranges) -> Tray {
  Tray { sample: "", stages: [stage(1, needs)], cabinet: name }
}

const now = Moment.epoch()

table Caller   | id: Str     | role: Int {
  botanist     | "bea"       | botanist_role
  technician   | "tom"       | technician_role
  cabinet_a    | "cabinet:A" | cabinet_role
  cabinet_e    | "cabinet:E" | cabinet_role
  named_like_a | "cabinet:A" | technician_role
}

fn is_allowed(make_edit: fn(edit State), before: State = usual_bank()) -> Bool {
  not who_may(make_edit, before).is_empty()
}

// Cabinet A has two places, holds the cold tray t1, and runs 4 °C. Its last report, a minute ago,
// met t1's needs. Cabinet E is empty.
fn usual_bank() -> State {
  var state = State {}
  program = samples.between(4, 4).middle()
  state.cabinets.insert("A", Cabinet { places: 2, limits: any_climate, key_hash: "a", program })
  state.cabinets.insert("E", Cabinet { places: 2, limits: any_climate, key_hash: "e" })
  state.record_report(now - 1m, 5)
  state.trays.insert("t1", Tray { ..tray_in("A", cold), met_at: now - 1m })
  state
}

fn who_may(make_edit: fn(edit State), before: State = usual_bank()) -> List<Caller> {
  var after = copy before
  make_edit(edit after)
  Caller.all.filter(caller => {
    var tx = saved_state.fake_tx(caller.id, now, caller.role)
    saved_state.run_rules(before, after, edit tx)
    tx.broken_rule is none
  })
}

test "a new program suits every tray in the cabinet" {
  expect is_allowed(state => state.edit_cabinet("A", a => { a.program = cold.middle() }))
  expect not is_allowed(state => state.edit_cabinet("A", a => { a.program = warm.middle() }))
}

test "a cabinet has a place for each tray that it holds or expects" {
  expect is_allowed(state => state.trays.insert("t2", tray_in("A", cold)))
  expect not is_allowed(
    state => for label in ["t2", "t3"] { state.trays.insert(label, tray_in("A", cold)) }
  )
  expect not is_allowed(state => state.trays.insert("t2", tray_in("B", cold)))
  expect not is_allowed(state => state.cabinets.remove("A"))
  expect is_allowed(state => state.reservations.put("t2", "A"))
  expect not is_allowed(state => for label in ["t2", "t3"] { state.reservations.put(label, "A") })
}

test "no tray enters a cabinet that's an hour away from its program" {
  var before = usual_bank()
  away = each(59m, 1h)
  before.edit_cabinet("E", e => { e.away = Lapse { since: now - away, until: now } })
  expect (away < 1h) == is_allowed(before: before, make_edit: state => {
    state.edit_t1(t1 => { _ = t1.record_move("E", now) })
  })
}

fn State.record_report(edit self, at: Moment, celsius: Level) {
  @edit_cabinet("A", a => a.observe(Report { at, reading: samples.reading(celsius) }))
}

// The usual bank, in which A has been away from its program for 90 minutes, and 239 in all.
fn troubled_bank() -> State {
  var state = usual_bank()
  state.record_report(now - 1m, 40)
  state.edit_cabinet("A", a => {
    a.away = Lapse { since: now - 91m, until: now - 1m }
    a.bad_time = 239m
  })

  state
}

test "a cabinet's time away is just what its reports show" {
  slip = each(0..6)
  expect (slip == 0) == is_allowed(before: troubled_bank(), make_edit: state => {
    _ = state.take_report("A", Report { at: now, reading: samples.reading(40) })
    state.edit_cabinet("A", a => match slip {
      1 => a.outage = none
      2 => a.bad_time -= 1us
      3 => a.bad_time += 1us
      4 => a.away = Lapse { since: now, until: now }
      5 => a.was_an_hour_away = false
      else => {}
    })
  })

  expect (slip == 0) == is_allowed(before: troubled_bank(), make_edit: state => {
    state.edit_cabinet("A", a => match slip {
      0 => a.return_to_service()
      1 => a.bad_time = 0s
      else => a.away = none
    })
  })
}

test "only a technician ends an outage" {
  var before = troubled_bank()
  before.edit_cabinet("A", a => a.report_fault(""))
  expect who_may(state => state.edit_cabinet("A", a => a.return_to_service()), before)
    == [:technician, :named_like_a]
  expect not is_allowed(state => state.edit_cabinet("A", a => { a.outage = none }), before)
}

fn State.edit_t1(edit self, change: fn(edit Tray)) {
  var tray = @tray("t1")
  change(edit tray)
  @trays.put("t1", tray)
}

// Whether t1 may have this progress after a report from A.
fn may_earn(
  at: Moment,
  celsius: Level,
  earned: Duration,
  met_at: Moment?,
  before: State = usual_bank(),
) -> Bool {
  is_allowed(before: before, make_edit: state => {
    state.record_report(at, celsius)
    state.trays.put("t1", Tray { ..state.tray("t1"), earned, met_at })
  })
}

test "a tray earns time only from a report that meets its needs" {
  expect may_earn(now, 5, 1m, now)
  expect may_earn(now, 20, 0s, none)
  expect not may_earn(now, 20, 1m, none)
  expect not may_earn(now - 1m, 5, 1m, now - 1m)
  expect not may_earn(now - 30s, 5, 30s, now - 30s)
  expect not is_allowed(state => state.edit_t1(t1 => { t1.earned = 1m }))
  expect not is_allowed(state => state.trays.put("t2", Tray { ..tray_in("A", cold), earned: 1m }))
}

test "a report earns exactly the time since the one before, and only once" {
  for earned in [0s, 1m - 1ms, 1m + 1ms, 1h] { expect not may_earn(now, 5, earned, now) }
  expect not may_earn(now, 5, 1m, now - 1m)
}

const two_hours = Lapse { since: now - 3h, until: now - 1h }

test "a tray earns nothing under a program that doesn't suit it, or while it's held back" {
  var before = usual_bank()
  match each(0..3) {
    0 => before.edit_cabinet("A", a => { a.program = warm.middle() })
    1 => before.edit_t1(t1 => { t1.missed_day = two_hours })
    else => before.edit_t1(t1 => { t1.missed_night = two_hours })
  }

  expect may_earn(now, 5, 0s, now, before) and not may_earn(now, 5, 1m, now, before)
}

test "a tray is held back until what it missed is met, or it's moved" {
  var before = usual_bank()
  before.record_report(now - 1m, 20)
  before.edit_t1(t1 => {
    if each(true, false) { t1.missed_day = two_hours } else { t1.missed_night = two_hours }
  })

  released = Tray { ..before.tray("t1"), met_at: none, missed_day: none, missed_night: none }
  expect not is_allowed(state => state.trays.put("t1", released), before)
  expect is_allowed(state => state.take_out("t1", now), before)
  expect is_allowed(before: before, make_edit: state => {
    state.record_report(now, 5)
    state.trays.put("t1", Tray { ..released, met_at: now })
  })
}

test "a tray stays stalled until it earns or is moved" {
  var before = usual_bank()
  before.edit_t1(t1 => { t1.stalling = two_hours })
  expect not is_allowed(state => state.edit_t1(t1 => { t1.stalling = none }), before)
  expect is_allowed(state => state.take_out("t1", now), before)
  expect is_allowed(before: before, make_edit: state => {
    state.record_report(now, 5)
    state.trays.put("t1", Tray { ..state.tray("t1"), earned: 1m, met_at: now, stalling: none })
  })
}

test "a tray can't miss a bad report" {
  expect not may_earn(now, 20, 0s, now - 1m)
  expect not may_earn(now, 20, 0s, now)
}

test "a tray that arrives, moves or leaves isn't timed from an earlier report" {
  place = each(some("E"), none)
  var moved = Tray { ..usual_bank().tray("t1"), cabinet: place }
  moved.record.spell = Spell { stage: 0, cabinet: place, from: now }
  expect is_allowed(state => state.trays.put("t1", Tray { ..moved, met_at: none }))
  for label in ["t1", "t2"] {
    expect not is_allowed(state => state.trays.put(label, moved))
  }
}

test "a tray's stages change only in hours that it has yet to earn" {
  var before = usual_bank()
  stages = [stage(2, warm), stage(2, cold), stage(2, warm)]
  before.edit_t1(t1 => { t1 = Tray { ..t1, stages, stage: 1, earned: 1h } })
  slip = each(0..11)
  expect (slip == 0) == is_allowed(before: before, make_edit: state => {
    state.set_hours_and_resume("t1", 1, 3)
    state.edit_t1(t1 => match slip {
      1 => t1.stages[0].hours = 1
      2 => t1.stages[0].hours = 3
      3 => t1.stages[2].name = "other"
      4 => t1.stages[2].needs = cold
      5 => t1.stages = t1.stages + [stage(2, warm)]
      6 => t1.stages = copy t1.stages[..2]
      7 => t1.stages = [t1.stages[0], t1.stages[2], t1.stages[1]]
      8 => t1.met_at = none
      9 => t1.earned = 0s
      10 => t1.stages[1].needs = warm
      else => {}
    })
  })
}

test "only a report finishes a tray" {
  var before = usual_bank()
  before.edit_t1(t1 => { t1 = Tray { ..t1, stages: [stage(2, cold)], earned: 1h } })
  expect not is_allowed(state => state.edit_t1(t1 => { t1.stages[0].hours = 1 }), before)
}

// The usual bank, in which t1's record has begun.
fn recording_bank() -> State {
  var state = usual_bank()
  state.edit_t1(t1 => {
    t1.record.spell = Spell { stage: 0, cabinet: "A", from: now - 1h }
    t1.record.heard_at = now - 1m
  })

  state
}

fn State.edit_open_spell(edit self, change: fn(edit Spell)) {
  @edit_t1(t1 => if edit t1.record.spell is some(spell) { change(edit spell) })
}

test "a move closes a tray's spell, and opens the next at the same instant" {
  slip = each(0..7)
  expect (slip == 0) == is_allowed(before: recording_bank(), make_edit: state => {
    state.take_out("t1", now)
    match slip {
      1 => state.edit_open_spell(spell => { spell.from += 1us })
      2 => state.edit_open_spell(spell => { spell.from -= 1us })
      3 => state.edit_open_spell(spell => { spell.cabinet = "A" })
      4 => state.edit_t1(t1 => { t1.record.spell = none })
      5 => state.edit_t1(t1 => { t1.record = recording_bank().tray("t1").record })
      6 => state.spells.remove(("t1", 0))
      else => {}
    }
  })
}

test "a tray isn't moved without starting its record" {
  expect not is_allowed(state => {
    state.take_out("t1", now)
    state.edit_t1(t1 => { t1.record.spell = none })
  })
}

test "a spell gains exactly the time that its tray earns" {
  slip = each(0s, 1us, 0s - 1us)
  expect (slip == 0s) == is_allowed(before: recording_bank(), make_edit: state => {
    _ = state.take_report("A", Report { at: now, reading: samples.reading(5) })
    state.edit_open_spell(spell => { spell.earned += slip })
  })
}

test "a finished tray that goes on leaves no gap in its record" {
  var before = recording_bank()
  before.edit_t1(t1 => { t1.earned = 59m })
  _ = before.take_report("A", Report { at: now, reading: samples.reading(5) })
  _ = before.take_report("A", Report { at: now + 1m, reading: samples.reading(40) })
  slip = each(0..6)
  expect (slip == 0) == is_allowed(before: before, make_edit: state => {
    state.set_hours_and_resume("t1", 0, 2)
    match slip {
      1 => state.edit_open_spell(spell => { spell.from += 1us })
      2 => state.edit_open_spell(spell => { spell.from -= 1us })
      3 => state.edit_t1(t1 => { t1.record.spell = none })
      4 => state.edit_open_spell(spell => { spell.lost = 0s })
      5 => state.edit_open_spell(spell => { spell.readings = none })
      else => {}
    }
  })
}

test "what's closed in a record stays as it is, until its tray goes" {
  var before = recording_bank()
  before.take_out("t1", now)
  key: (Text, Int) = ("t1", 0)
  before.interruptions.insert(key, Interruption { stage: 0, from: now - 3h, until: now })
  expect is_allowed(state => state.remove_tray("t1"), before)
  expect not is_allowed(before: before, make_edit: state => match each(0..4) {
    0 => state.spells.remove(key)
    1 => state.interruptions.remove(key)
    2 => _ = state.spells.update(key, spell => { spell.lost += 1us })
    else => _ = state.interruptions.update(key, closed => { closed.from -= 1us })
  })
}

test "only a cabinet reports its own conditions" {
  expect who_may(state => {
    _ = state.take_report("A", Report { at: now, reading: samples.reading(5) })
  }) == [:cabinet_a]
}

test "only botanists add or delete trays or set their hours, and only technicians move them" {
  expect who_may(state => state.trays.insert("t2", Tray { sample: "", stages: [stage(1, cold)] }))
    == [:botanist]
  expect who_may(state => state.trays.remove("t1")) == [:botanist]
  expect who_may(state => state.set_hours_and_resume("t1", 0, 2)) == [:botanist]
  expect who_may(state => state.take_out("t1", now)) == [:technician, :named_like_a]
}

test "there are at most 200 cabinets, and 10,000 trays that wait for one" {
  extra = each(0, 1)
  expect (extra == 0) == is_allowed(
    state => for i in 2..200 + extra {
      state.cabinets.insert("c{i}", Cabinet { places: 1, limits: any_climate, key_hash: "{i}" })
    }
  )

  expect (extra == 0) == is_allowed(
    state => for i in 0..10_000 + extra {
      state.trays.insert("w{i}", Tray { sample: "", stages: [stage(1, cold)] })
    }
  )
}
