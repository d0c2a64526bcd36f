// What a change may do to a cabinet. These check a Cabinet's methods and the code that fills it, so
// they mustn't share that code.
part of state

fn programs_suit(before: State, after: State) -> Bool {
  after.cabinets.all_changes(before.cabinets, (name, old_cabinet, cabinet) => {
    program = cabinet?.program else return true
    old_cabinet?.program == program
      or after.trays
        .all_with_key(it => it.cabinet, name)
        .values()
        .all(tray => tray.needs().allow(program))
  })
}

fn trays_fit(before: State, after: State) -> Bool {
  after.trays.all_new_values(
    before.trays,
    tray => tray.cabinet,
    cabinet => { after.has_enough_places(cabinet else return true) },
  )
    and after.reservations.all_changes(
      before.reservations,
      (_, _, name) => after.has_enough_places(name else return true),
    )
    and after.cabinets.all_changes(before.cabinets, (name, _, _) => after.has_enough_places(name))
}

fn time_away_is_counted(before: State, after: State) -> Bool {
  after.cabinets.all_changes(before.cabinets, (_, old_cabinet, new_cabinet) => {
    cabinet = new_cabinet else return true
    was = old_cabinet else return has_no_time_away(cabinet)
    keeps_time_away(was, cabinet) or counts_time_away(was, cabinet)
  })
}

fn refuges_are_sound(before: State, after: State) -> Bool {
  after.trays.all_changes(before.trays, (_, old_tray, new_tray) => {
    was = old_tray else return true
    name = new_tray?.cabinet else return true
    cabinet = before.cabinets.get(name) else return true
    was.cabinet == name or not is_an_hour_away(cabinet)
  })
}

// ## One cabinet at a time

fn State.has_enough_places(self, name: Str) -> Bool {
  taken = @trays.count_by(it => it.cabinet, name) + @reservations.count_by(it => it.cabinet, name)
  taken <= (@cabinets.get(name)?.places else 0)
}

fn has_no_time_away(cabinet: Cabinet) -> Bool {
  cabinet.bad_time == 0s and cabinet.away is none and not cabinet.was_an_hour_away
}

// Without a report, a cabinet's counts stay as they are, unless its outage ends.
fn keeps_time_away(was: Cabinet, cabinet: Cabinet) -> Bool {
  if cabinet.last_report != was.last_report { return false }
  if was.outage is not none and cabinet.outage is none { return has_no_time_away(cabinet) }
  (cabinet.bad_time, cabinet.away, cabinet.was_an_hour_away)
    == (was.bad_time, was.away, was.was_an_hour_away)
}

fn counts_time_away(was: Cabinet, cabinet: Cabinet) -> Bool {
  report = cabinet.last_report else return false
  is_away = was.program is some(program) and not report.follows(program)
  gap = report.at - (was.last_report?.at else report.at)
  change = if gap <= 0s or gap > 15m { 0s } else if is_away { gap } else { 0s - gap }
  run = Lapse { since: min(was.away?.since else report.at, report.at), until: report.at }
  has_drifted = cabinet.bad_time >= 4h or lasts_two_hours(cabinet.away)
  cabinet.bad_time == max(was.bad_time + change, 0s)
    and cabinet.away == (if is_away { some(run) } else { none })
    and cabinet.was_an_hour_away == (is_away and is_an_hour_away(was))
    and cabinet.outage
      == (if was.outage is none and has_drifted { some(:drifted) } else { was.outage })
}

fn is_an_hour_away(cabinet: Cabinet) -> Bool {
  cabinet.was_an_hour_away or (cabinet.away is some(run) and run.until - run.since >= 1h)
}
