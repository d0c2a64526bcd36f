// The stored data, and the rules that every change to it has to pass.
part state/lookups, state/changes, state/hours, state/planning, state/reporting, state/counting

import error
import server/saved_state { Tx }
import server/store
import ./access { botanist_role, cabinet_id, cabinet_role, technician_role }
import ./cabinet { Cabinet }
import ./climate { Program, Ranges }
import ./lapse { Lapse }
import ./planner { Move, Plan, Site }
import ./reading { Report }
import ./record { Closed, Interruption, Period, Spell }
import ./room { Room }
import ./tray { Hours, Summary, Tray, continues_record, resumes_record }

// These bound the work of making a plan.
const max_cabinets = 200
const max_waiting_trays = 10_000

pub type State {
  // Cabinets are found by name, and trays by label.
  pub cabinets: store.Table<Text, Cabinet, store.InMemory, CabinetIndexes> = store.Table(),
  pub trays: store.Table<Text, Tray, store.InMemory, TrayIndexes> = store.Table(),
  // The cabinet that the last plan sends each tray to, by the tray's label.
  pub reservations: store.Table<Text, Text, store.InMemory, ReservationIndexes> = store.Table(),
  // The closed part of each tray's record, by its label and a number that counts from 0.
  pub spells: store.Table<(Text, Int), Spell> = store.Table(),
  pub interruptions: store.Table<(Text, Int), Interruption> = store.Table(),
}

pub State is store.Tables

pub const database = saved_state.Database<State>.new()

pub data CabinetIndexes { key_hash: store.Index<Text> }

CabinetIndexes is store.Indexes<Text, Cabinet> {
  fn add_keys(edit self, _name: Text, cabinet: Cabinet) { @key_hash.add_unique(cabinet.key_hash) }
}

pub data TrayIndexes { cabinet: store.Index<Text>, is_waiting: store.Index<Bool> }

TrayIndexes is store.Indexes<Text, Tray> {
  fn add_keys(edit self, _label: Text, tray: Tray) {
    if tray.cabinet is some(name) { @cabinet.add(name) }
    if tray.cabinet is none and not tray.is_finished() { @is_waiting.add(true) }
  }
}

pub data ReservationIndexes { cabinet: store.Index<Text> }

ReservationIndexes is store.Indexes<Text, Text> {
  fn add_keys(edit self, _label: Text, name: Text) { @cabinet.add(name) }
}

// ## Rules for every change

pub State is saved_state.Stored {
  // A cabinet's key may be replaced while one of its requests is under way.
  fn check_caller(self, user: saved_state.AppUser, _now: Moment) {
    hash = user.key_hash else return
    if @cabinet_with_key(hash) is none { fail error.new(401, code: "key_replaced") }
  }

  fn rules(before: State, after: State, edit tx: Tx) {
    State { cabinets, trays, reservations, spells, interruptions } = after

    programs_suit = cabinets.all_changes(before.cabinets, (name, old_cabinet, cabinet) => {
      program = cabinet?.program else return true
      old_cabinet?.program == program
        or trays
          .all_with_key(it => it.cabinet, name)
          .values()
          .all(tray => tray.needs().allow(program))
    })

    kept_programs_suit =
      tx.keeps_rule("a new program suits every tray in the cabinet", programs_suit)
    proved require kept_programs_suit

    trays_fit = trays.all_new_values(
      before.trays,
      tray => tray.cabinet,
      cabinet => { after.has_enough_places(cabinet else return true) },
    )
      and reservations.all_changes(
        before.reservations,
        (_, _, name) => after.has_enough_places(name else return true),
      )
      and cabinets.all_changes(before.cabinets, (name, _, _) => after.has_enough_places(name))

    tx.guard_rule("a cabinet has a place for each tray that it holds or expects", trays_fit)

    trouble_is_counted = cabinets.all_changes(before.cabinets, (_, old_cabinet, new_cabinet) => {
      cabinet = new_cabinet else return true
      was = old_cabinet else return has_no_time_away(cabinet)
      keeps_time_away(was, cabinet) or counts_time_away(was, cabinet)
    })

    kept_trouble_is_counted =
      tx.keeps_rule("a cabinet's time away is just what its reports show", trouble_is_counted)
    proved require kept_trouble_is_counted

    refuges_are_sound = trays.all_changes(before.trays, (_, old_tray, new_tray) => {
      was = old_tray else return true
      name = new_tray?.cabinet else return true
      cabinet = before.cabinets.get(name) else return true
      was.cabinet == name or not is_an_hour_away(cabinet)
    })

    kept_refuges_are_sound = tx.keeps_rule(
      "no tray enters a cabinet that's an hour away from its program",
      refuges_are_sound,
    )
    proved require kept_refuges_are_sound

    time_is_earned = trays.all_changes(before.trays, (_, old_tray, new_tray) => {
      tray = new_tray else return true
      was = old_tray else return tray.stage == 0 and tray.earned == 0s and tray.met_at is none
      if earns_nothing(was, tray) { return true }
      name = was.cabinet else return false
      report = cabinets.get(name)?.last_report else return false
      running = before.cabinets.get(name)?.program
      tray.cabinet == name
        and report.at == tx.now
        and earns_what_is_shown(was, tray, report, running)
    })

    kept_time_is_earned =
      tx.keeps_rule("a tray earns just the time that its cabinet's reports show", time_is_earned)
    proved require kept_time_is_earned

    stages_last = trays.all_changes(before.trays, (_, old_tray, new_tray) => {
      was = old_tray else return true
      tray = new_tray else return true
      tray.stages == was.stages or changes_only_hours(was, tray)
    })

    kept_stages_last =
      tx.keeps_rule("a tray's stages change only in hours that it has yet to earn", stages_last)
    proved require kept_stages_last

    holds_last = trays.all_changes(before.trays, (_, old_tray, new_tray) => {
      was = old_tray else return true
      tray = new_tray else return true
      name = was.cabinet else return true
      tray.cabinet != name or keeps_holds(was, tray, cabinets.get(name)?.last_report)
    })

    kept_holds_last =
      tx.keeps_rule("a tray is held back until what it missed is met, or it's moved", holds_last)
    proved require kept_holds_last

    stalls_last = trays.all_changes(before.trays, (_, old_tray, new_tray) => {
      was = old_tray else return true
      tray = new_tray else return true
      (tray.cabinet, tray.stage, tray.earned) != (was.cabinet, was.stage, was.earned)
        or was.cabinet is none
        or was.is_finished()
        or not lasts_two_hours(was.stalling)
        or lasts_two_hours(tray.stalling)
    })

    kept_stalls_last = tx.keeps_rule("a tray stays stalled until it earns or is moved", stalls_last)
    proved require kept_stalls_last

    // Otherwise a tray could miss a bad report, and earn the time on both sides of it.
    reports_reach_trays = cabinets.all_changes(before.cabinets, (name, old_cabinet, cabinet) => {
      report = cabinet?.last_report else return true
      old_cabinet?.last_report == report
        or trays
          .all_with_key(it => it.cabinet, name)
          .values()
          .all(tray => is_timed_from(tray, report))
    })

    kept_reports_reach_trays =
      tx.keeps_rule("a report reaches every tray in the cabinet", reports_reach_trays)
    proved require kept_reports_reach_trays

    spells_follow = trays.all_changes(before.trays, (label, old_tray, new_tray) => {
      was = old_tray else return true
      tray = new_tray else return true
      has_closed_one = tray.record.closed_spells != was.record.closed_spells
      closed = if has_closed_one { spells.get((label, was.record.closed_spells)) } else { none }
      continues_record(was, tray, closed)
    })

    kept_spells_follow =
      tx.keeps_rule("a tray's spells follow one another, and hold what it earns", spells_follow)
    proved require kept_spells_follow

    records_resume = trays.all_changes(before.trays, (label, old_tray, new_tray) => {
      was = old_tray else return true
      tray = new_tray else return true
      if not was.is_finished() or tray.is_finished() { return true }
      resumes_record(was, tray, before.spells.get((label, was.record.closed_spells - 1)))
    })

    kept_records_resume =
      tx.keeps_rule("a finished tray that goes on leaves no gap in its record", records_resume)
    proved require kept_records_resume

    records_last = spells.all_changes(before.spells, (key, old_spell, spell) => {
      old_spell is none or (spell is none and not trays.has(key.0))
    })
      and interruptions.all_changes(before.interruptions, (key, was, interruption) => {
        was is none or (interruption is none and not trays.has(key.0))
      })

    kept_records_last =
      tx.keeps_rule("what's closed in a record stays as it is, until its tray goes", records_last)
    proved require kept_records_last

    // Each route checks its caller. These cover one that's added later, and takes the wrong kind.
    reports_are_own = cabinets.all_changes(before.cabinets, (name, old_cabinet, cabinet) => {
      report = cabinet?.last_report else return true
      old_cabinet?.last_report == report
        or (tx.role == cabinet_role and tx.user_id == cabinet_id(name))
    })

    tx.guard_rule("only a cabinet reports its own conditions", reports_are_own)

    outages_last = cabinets.all_changes(before.cabinets, (_, old_cabinet, cabinet) => {
      old_cabinet?.outage is none or cabinet?.outage is not none or tx.role == technician_role
    })

    tx.guard_rule("only a technician ends an outage", outages_last)

    roles_are_kept = trays.all_changes(before.trays, (_, old_tray, new_tray) => {
      if old_tray is some(was) and new_tray is some(tray) {
        (tray.cabinet == was.cabinet or tx.role == technician_role)
          and (tray.stages == was.stages or tx.role == botanist_role)
      } else {
        tx.role == botanist_role
      }
    })

    tx.guard_rule(
      "only botanists add or delete trays or set their hours, and only technicians move them",
      roles_are_kept,
    )

    tx.guard_rule(
      "there are at most 200 cabinets",
      cabinets.size() <= max_cabinets,
      message: "There are too many cabinets.",
    )

    // A tray can always be taken out of a cabinet, however many are waiting.
    tx.guard_rule(
      "a new tray doesn't make more than 10,000 that wait for a cabinet",
      trays.size() <= before.trays.size()
        or trays.count_by(it => it.is_waiting, true) <= max_waiting_trays,
      message: "Too many trays are waiting for a cabinet.",
    )

    // So the guard on places above refuses nothing, unless the saved data was overfull already.
    if not tx.skips_proof {
      proved require every name: Text {
        if before.fits(name) { after.fits(name) }
      }
    }
  }
}

fn State.has_enough_places(self, name: Str) -> Bool {
  taken = @trays.count_by(it => it.cabinet, name) + @reservations.count_by(it => it.cabinet, name)
  taken <= (@cabinets.get(name)?.places else 0)
}

// These say what `Tray.move_to`, `Tray.observe` and `State.set_hours` may do, so they mustn't share
// their code.

fn changes_only_hours(was: Tray, tray: Tray) -> Bool {
  was == Tray { ..tray, stages: was.stages, record: was.record }
    and (tray.record == was.record or was.is_finished())
    and not tray.is_finished()
    and tray.stages.size == was.stages.size
    and every i, stage in tray.stages {
      (stage.name, stage.needs) == (was.stages[i].name, was.stages[i].needs)
        and (i >= was.stage or stage.hours == was.stages[i].hours)
    }
}

// A tray's next report counts from `met_at`, so a tray that moves can't take that with it.
fn earns_nothing(was: Tray, tray: Tray) -> Bool {
  tray.stage == was.stage
    and tray.earned == was.earned
    and (tray.met_at is none or (tray.met_at == was.met_at and tray.cabinet == was.cabinet))
}

fn earns_what_is_shown(was: Tray, tray: Tray, report: Report, running: Program?) -> Bool {
  is_suited = running is some(program) and was.needs().allow(program)
  is_held_back = lasts_two_hours(was.missed_day) or lasts_two_hours(was.missed_night)
  gap = report.at - (was.met_at else report.at)
  counts = is_suited and not is_held_back and report.meets(was.needs()) and 0s < gap <= 15m
  shown = if counts { gap } else { 0s }
  wanted = was.stages[was.stage].hours * 1h
  due = if was.earned + shown >= wanted and was.stage + 1 < was.stages.size {
    (was.stage + 1, 0s)
  } else {
    (was.stage, min(was.earned + shown, wanted))
  }

  (tray.stage, tray.earned) == due and is_timed_from(tray, report)
}

fn is_timed_from(tray: Tray, report: Report) -> Bool {
  tray.met_at == if report.meets(tray.needs()) { some(report.at) } else { none }
}

fn keeps_holds(was: Tray, tray: Tray, last_report: Report?) -> Bool {
  had_day = last_report is some(report) and report.meets_as(:day, was.needs())
  had_night = last_report is some(report) and report.meets_as(:night, was.needs())
  (had_day or not lasts_two_hours(was.missed_day) or lasts_two_hours(tray.missed_day))
    and (had_night or not lasts_two_hours(was.missed_night) or lasts_two_hours(tray.missed_night))
}

fn lasts_two_hours(run: Lapse?) -> Bool { run is some(lapse) and lapse.until - lapse.since >= 2h }

// These say what a Cabinet's methods may do, so they mustn't share their code either.

fn has_no_time_away(cabinet: Cabinet) -> Bool {
  cabinet.bad_time == 0s and cabinet.away is none and not cabinet.was_an_hour_away
}

// Without a report, a cabinet's counts stay as they are, unless its outage ends.
fn keeps_time_away(was: Cabinet, cabinet: Cabinet) -> Bool {
  if cabinet.last_report != was.last_report { return false }
  if was.outage is not none and cabinet.outage is none { return has_no_time_away(cabinet) }
  (cabinet.bad_time, cabinet.away, cabinet.was_an_hour_away)
    == (was.bad_time, was.away, was.was_an_hour_away)
}

fn counts_time_away(was: Cabinet, cabinet: Cabinet) -> Bool {
  report = cabinet.last_report else return false
  is_away = was.program is some(program) and not report.follows(program)
  gap = report.at - (was.last_report?.at else report.at)
  change = if gap <= 0s or gap > 15m { 0s } else if is_away { gap } else { 0s - gap }
  run = Lapse { since: min(was.away?.since else report.at, report.at), until: report.at }
  has_drifted = cabinet.bad_time >= 4h or lasts_two_hours(cabinet.away)
  cabinet.bad_time == max(was.bad_time + change, 0s)
    and cabinet.away == (if is_away { some(run) } else { none })
    and cabinet.was_an_hour_away == (is_away and is_an_hour_away(was))
    and cabinet.outage
      == (if was.outage is none and has_drifted { some(:drifted) } else { was.outage })
}

fn is_an_hour_away(cabinet: Cabinet) -> Bool {
  cabinet.was_an_hour_away or (cabinet.away is some(run) and run.until - run.since >= 1h)
}
