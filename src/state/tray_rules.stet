// What a change may do to a tray's progress. These check the code that moves a tray, counts its
// reports and sets its hours, so they mustn't share that code.
part of state

fn time_is_earned(before: State, after: State, now: Moment) -> Bool {
  after.trays.all_changes(before.trays, (_, old_tray, new_tray) => {
    tray = new_tray else return true
    was = old_tray else return tray.stage == 0 and tray.earned == 0s and tray.met_at is none
    if earns_nothing(was, tray) { return true }
    name = was.cabinet else return false
    report = after.cabinets.get(name)?.last_report else return false
    running = before.cabinets.get(name)?.program
    tray.cabinet == name and report.at == now and earns_what_is_shown(was, tray, report, running)
  })
}

// Without this, a tray could miss a bad report, and earn the time on both sides of it.
fn reports_reach_trays(before: State, after: State) -> Bool {
  after.cabinets.all_changes(before.cabinets, (name, old_cabinet, cabinet) => {
    report = cabinet?.last_report else return true
    old_cabinet?.last_report == report
      or after.trays
        .all_with_key(it => it.cabinet, name)
        .values()
        .all(tray => is_timed_from(tray, report))
  })
}

fn stages_last(before: State, after: State) -> Bool {
  after.trays.all_changes(before.trays, (_, old_tray, new_tray) => {
    was = old_tray else return true
    tray = new_tray else return true
    tray.stages == was.stages or changes_only_hours(was, tray)
  })
}

fn holds_last(before: State, after: State) -> Bool {
  after.trays.all_changes(before.trays, (_, old_tray, new_tray) => {
    was = old_tray else return true
    tray = new_tray else return true
    name = was.cabinet else return true
    tray.cabinet != name or keeps_holds(was, tray, after.cabinets.get(name)?.last_report)
  })
}

fn stalls_last(before: State, after: State) -> Bool {
  after.trays.all_changes(before.trays, (_, old_tray, new_tray) => {
    was = old_tray else return true
    tray = new_tray else return true
    (tray.cabinet, tray.stage, tray.earned) != (was.cabinet, was.stage, was.earned)
      or was.cabinet is none
      or was.is_finished()
      or not lasts_two_hours(was.stalling)
      or lasts_two_hours(tray.stalling)
  })
}

// ## One tray at a time

fn changes_only_hours(was: Tray, tray: Tray) -> Bool {
  was == Tray { ..tray, stages: was.stages, record: was.record }
    and (tray.record == was.record or was.is_finished())
    and not tray.is_finished()
    and tray.stages.size == was.stages.size
    and every i, stage in tray.stages {
      (stage.name, stage.needs) == (was.stages[i].name, was.stages[i].needs)
        and (i >= was.stage or stage.hours == was.stages[i].hours)
    }
}

// A tray's next report counts from `met_at`, so a tray that moves can't take that with it.
fn earns_nothing(was: Tray, tray: Tray) -> Bool {
  tray.stage == was.stage
    and tray.earned == was.earned
    and (tray.met_at is none or (tray.met_at == was.met_at and tray.cabinet == was.cabinet))
}

fn earns_what_is_shown(was: Tray, tray: Tray, report: Report, running: Program?) -> Bool {
  is_suited = running is some(program) and was.needs().allow(program)
  is_held_back = lasts_two_hours(was.missed_day) or lasts_two_hours(was.missed_night)
  gap = report.at - (was.met_at else report.at)
  counts = is_suited and not is_held_back and report.meets(was.needs()) and 0s < gap <= 15m
  shown = if counts { gap } else { 0s }
  wanted = was.stages[was.stage].hours * 1h
  due = if was.earned + shown >= wanted and was.stage + 1 < was.stages.size {
    (was.stage + 1, 0s)
  } else {
    (was.stage, min(was.earned + shown, wanted))
  }

  (tray.stage, tray.earned) == due and is_timed_from(tray, report)
}

fn is_timed_from(tray: Tray, report: Report) -> Bool {
  tray.met_at == if report.meets(tray.needs()) { some(report.at) } else { none }
}

fn keeps_holds(was: Tray, tray: Tray, last_report: Report?) -> Bool {
  had_day = last_report is some(report) and report.meets_as(:day, was.needs())
  had_night = last_report is some(report) and report.meets_as(:night, was.needs())
  (had_day or not lasts_two_hours(was.missed_day) or lasts_two_hours(tray.missed_day))
    and (had_night or not lasts_two_hours(was.missed_night) or lasts_two_hours(tray.missed_night))
}
