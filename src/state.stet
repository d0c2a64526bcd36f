// The stored data, and the rules that every change to it has to pass.
part counting

import error
import server/saved_state { Tx }
import server/store
import ./access { botanist_role, cabinet_id, cabinet_role, technician_role }
import ./cabinet { Cabinet }
import ./climate { Program, Ranges }
import ./lapse { Lapse }
import ./planner { Move, Plan, Site }
import ./reading { Report }
import ./record { Closed, Interruption, Period, Spell }
import ./room { Room }
import ./tray { Hours, Summary, Tray, continues_record, resumes_record }

// These bound the work of making a plan.
const max_cabinets = 200
const max_waiting_trays = 10_000

pub type State {
  // Cabinets are found by name, and trays by label.
  pub cabinets: store.Table<Text, Cabinet, store.InMemory, CabinetIndexes> = store.Table(),
  pub trays: store.Table<Text, Tray, store.InMemory, TrayIndexes> = store.Table(),
  // The cabinet that the last plan sends each tray to, by the tray's label.
  pub reservations: store.Table<Text, Text, store.InMemory, ReservationIndexes> = store.Table(),
  // The closed part of each tray's record, by its label and a number that counts from 0.
  pub spells: store.Table<(Text, Int), Spell> = store.Table(),
  pub interruptions: store.Table<(Text, Int), Interruption> = store.Table(),
}

pub State is store.Tables

pub const database = saved_state.Database<State>.new()

pub data CabinetIndexes { key_hash: store.Index<Text> }

CabinetIndexes is store.Indexes<Text, Cabinet> {
  fn add_keys(edit self, _name: Text, cabinet: Cabinet) { @key_hash.add_unique(cabinet.key_hash) }
}

pub data TrayIndexes { cabinet: store.Index<Text>, is_waiting: store.Index<Bool> }

TrayIndexes is store.Indexes<Text, Tray> {
  fn add_keys(edit self, _label: Text, tray: Tray) {
    if tray.cabinet is some(name) { @cabinet.add(name) }
    if tray.cabinet is none and not tray.is_finished() { @is_waiting.add(true) }
  }
}

pub data ReservationIndexes { cabinet: store.Index<Text> }

ReservationIndexes is store.Indexes<Text, Text> {
  fn add_keys(edit self, _label: Text, name: Text) { @cabinet.add(name) }
}

// ## Finding rows

pub fn State.cabinet(self, name: Str) -> Cabinet {
  @cabinets.get(name) else fail error.new(404, code: "no_such_cabinet")
}

pub fn State.cabinet_with_key(self, hash: Str) -> Text? {
  (name, _) = try @cabinets.find(it => it.key_hash, hash)
  name
}

pub fn State.tray(self, label: Str) -> Tray {
  @trays.get(label) else fail error.new(404, code: "no_such_tray")
}

pub fn State.stage_number(self, label: Str, written: Str) -> Size {
  count = @tray(label).stages.size
  if written.to_int() is some(number) and 0 <= number < count { return number }
  fail error.new(404, code: "no_such_stage")
}

// Returns a tray's spells, oldest first.
pub fn State.spells_of(self, label: Str, tray: Tray) -> List<Spell> {
  var spells = @spells.all().under(label).values()
  if tray.record.spell is some(open) { spells.push(open) }
  spells
}

// Returns when a finished tray's next spell would start, or none if nothing has been kept about it.
fn State.resumes_from(self, label: Str, tray: Tray) -> Moment? {
  last = @spells.get((label, tray.record.closed_spells - 1)) else return tray.record.overstay?.from
  last.until else panic("a closed spell has an end")
}

// Whether a tray has a spell in a cabinet that touches this period.
pub fn State.was_in(self, label: Str, tray: Tray, name: Str, period: Period, now: Moment) -> Bool {
  @spells_of(label, tray).any(spell => spell.cabinet == name and spell.touches(period, now))
}

// Returns a tray's interruptions, oldest first.
pub fn State.interruptions_of(self, label: Str, tray: Tray, now: Moment) -> List<Interruption> {
  var interruptions = @interruptions.all().under(label).values()
  if tray.record.open_interruption(now) is some(open) { interruptions.push(open) }
  interruptions
}

// Returns the labels of the trays in a cabinet.
pub fn State.labels_in(self, name: Str) -> List<Text> {
  claim every label: Text { result.has(label) == (@trays.row(label)?.cabinet == name) }
  claim result.size == @held(name) by { same_size(result, @held_labels(name)) }

  @trays.all_with_key(it => it.cabinet, name).keys()
}

fn State.trays_in(self, name: Str) -> List<Summary> {
  claim result.size == @held(name) and @lists_trays_in(name, result)

  @labels_in(name).map(label => @summary(label))
}

spec fn State.lists_trays_in(self, name: Str, summaries: [Summary]) -> Bool {
  every label: Text {
    if @trays.row(label) is some(tray) and tray.cabinet == name {
      any summary in summaries { summary.describes(label, tray) }
    }
  }
}

// Returns the trays that are waiting for a cabinet.
fn State.bench(self) -> List<Summary> {
  claim every label: Text {
    if @trays.row(label) is some(tray) and tray.cabinet is none and not tray.is_done() {
      any summary in result { summary.describes(label, tray) }
    }
  }

  @trays.all_with_key(it => it.is_waiting, true).keys().map(label => @summary(label))
}

fn State.summary(self, label: Str) -> Summary {
  claim @trays.row(label) is some(tray) and result.describes(label, tray)

  @trays.read(label, tray => tray.summary(label)) else panic("an index lists only trays that exist")
}

fn State.sites(self) -> List<Site> {
  claim result.all_distinct(site => site.name)
  claim every site in result {
    @cabinets.row(site.name) == site.cabinet
      and site.trays.size == @held(site.name)
      and @lists_trays_in(site.name, site.trays)
  }

  claim every name: Text {
    @cabinets.row(name) is none or any site in result { site.name == name }
  }

  @cabinets.all()
    .map(row => Site { name: row.key(), cabinet: row.value(), trays: @trays_in(row.key()) })
}

fn State.needs_in(self, name: Str) -> List<Ranges> {
  claim every label: Text {
    if @trays.row(label) is some(tray) and tray.cabinet == name {
      result.has(tray.stages[tray.stage].needs)
    }
  }

  claim every needs in result {
    any label: Text {
      @trays.row(label) is some(tray)
        and tray.cabinet == name
        and needs == tray.stages[tray.stage].needs
    }
  }

  @trays.all_with_key(it => it.cabinet, name).values().map(tray => tray.needs())
}

// Returns the labels of the trays that have a place reserved in a cabinet.
pub fn State.labels_expected_in(self, name: Str) -> List<Text> {
  claim result.size == @reserved(name) by { same_size(result, @reserved_labels(name)) }
  claim result.all_distinct(label => label)
  claim every label: Text { result.has(label) == (@reservations.row(label) == name) }

  @reservations.all_with_key(it => it.cabinet, name).keys()
}

fn State.has_enough_places(self, name: Str) -> Bool {
  taken = @trays.count_by(it => it.cabinet, name) + @reservations.count_by(it => it.cabinet, name)
  taken <= (@cabinets.get(name)?.places else 0)
}

// ## Changing rows

pub fn State.edit_cabinet(edit self, name: Str, change: fn(edit Cabinet)) {
  var cabinet = @cabinet(name)
  change(edit cabinet)
  @cabinets.put(name, cabinet)
}

// Saves a tray after a move or a report, along with what that closed in its record.
fn State.save_tray(edit self, label: Str, take tray: Tray, closed: Closed) {
  if closed.spell is some(spell) {
    @spells.insert((label, tray.record.closed_spells - 1), spell)
  }

  if closed.interruption is some(interruption) {
    @interruptions.insert((label, tray.record.closed_interruptions - 1), interruption)
  }

  @trays.put(label, tray)
}

// Records that a tray goes into a cabinet, from the bench or from another.
pub fn State.put_in(edit self, label: Str, name: Str, now: Moment) {
  claim every other: Text {
    if succeeds and (old self).fits(other) { @fits(other) }
  }

  var tray = @tray(label)
  if tray.cabinet == name { return }
  if tray.is_finished() { fail error.conflict(code: "tray_finished") }

  @reservations.remove(label)
  room = @book_expected(name, now)
  if room.refusal(tray.needs()) is some(refusal) { fail error.conflict(code: "{refusal}") }
  closed = tray.record_move(name, now)
  @save_tray(label, tray, closed)
}

// Returns the room that a cabinet has for one more tray. Those that it expects keep their places,
// unless it can no longer take them.
fn State.book_expected(edit self, name: Str, now: Moment) -> Room {
  claim every other: Text { @reserved(other) <= (old self).reserved(other) }
  claim if succeeds {
    result.places == @cabinets.row(name)?.places
      and result.held == @held(name)
      and result.booked == @reserved(name)
  }

  var room = Room(@cabinet(name), @trays_in(name), now)
  expected = @labels_expected_in(name)
  for done, label in expected {
    invariant @reserved(name) == room.booked + expected.size - done
    invariant every i in done..expected.size { @reservations.row(expected[i]) == name }

    if not room.book(@tray(label).needs(), is_reserved: true) { @reservations.remove(label) }
  }

  room
}

// Records that a tray goes on the bench.
pub fn State.take_out(edit self, label: Str, now: Moment) {
  var tray = @tray(label)
  if tray.cabinet is none { return }
  closed = tray.record_move(none, now)
  @save_tray(label, tray, closed)
}

// Sets the whole length of one of a tray's stages.
pub fn State.set_hours(edit self, label: Str, number: Size, hours: Hours) {
  claim if succeeds {
    (old @trays).row(label) is some(was)
      and @trays.row(label) is some(tray)
      and has_new_hours(was, tray, number, hours)
  }

  claim every other: Text {
    if other != label or fails { identical(@trays.row(other), (old @trays).row(other)) }
  }

  claim every other: Text { @reservations.row(other) == (old @reservations).row(other) }

  // Hours that a tray has yet to earn are never refused, unless it has finished.
  claim if (old @trays).row(label) is some(was) and not was.is_done() {
    if number > was.stage or (number == was.stage and hours * 1h > was.earned) { succeeds }
  }

  var tray = @tray(label)
  if tray.stages[number].hours == hours { return }

  // A stage ends at a report, and its spells then hold exactly its hours. That can't be rewritten.
  if number < tray.stage { fail error.conflict(code: "stage_ended") }
  if number == tray.stage and hours * 1h <= tray.earned {
    fail error.conflict(code: "hours_already_earned")
  }

  was_finished = tray.is_finished()
  if was_finished and tray.record.spell is not none { panic("a finished tray has no open spell") }
  tray.stages[number].hours = hours
  if was_finished and @resumes_from(label, tray) is some(from) {
    // Nothing says when a finished tray was taken out, so its record would have a gap.
    name = tray.cabinet else fail error.conflict(code: "tray_finished")
    tray.resume_record(from, @cabinet(name).last_report?.at)
  }

  @trays.put(label, tray)
}

spec fn has_new_hours(was: Tray, tray: Tray, number: Size, hours: Hours) -> Bool {
  tray.stages.size == was.stages.size and every i, stage in tray.stages {
    stage.hours == if i == number { hours } else { was.stages[i].hours }
  }
}

pub fn State.remove_cabinet(edit self, name: Str) {
  claim every other: Text {
    if succeeds and (old self).fits(other) { @fits(other) }
  }

  _ = @cabinet(name)
  if not @labels_in(name).is_empty() { fail error.conflict(code: "cabinet_not_empty") }
  expected = @labels_expected_in(name)
  for done, label in expected {
    invariant @reserved(name) == expected.size - done
    invariant every i in done..expected.size { @reservations.row(expected[i]) == name }

    @reservations.remove(label)
  }

  @cabinets.remove(name)
}

pub fn State.remove_tray(edit self, label: Str) {
  if @tray(label).cabinet is not none { fail error.conflict(code: "tray_in_cabinet") }
  @reservations.remove(label)
  @trays.remove(label)
  _ = @spells.remove_range(:under(label))
  _ = @interruptions.remove_range(:under(label))
}

// Brings the list of moves up to date, and reserves a place for each, even if it's delayed.
pub fn State.replan(edit self, now: Moment) -> Plan {
  claim every name: Text {
    if (old self).fits(name) { @fits(name) }
  }

  // The list never sends a cabinet more trays than it has free places, counting the delayed ones.
  claim every name: Text {
    arriving =
      result.moves.count(move => move.to == name) + result.delayed.count(move => move.to == name)
    arriving == 0
      or (@cabinets.row(name) is some(cabinet)
        and cabinet.status(now) == :working
        and @held(name) + arriving <= cabinet.places)
  }

  // Nor does it send any to a cabinet that has been away from its program for an hour, or reserve
  // a new place there.
  claim every name: Text {
    if @cabinets.row(name) is some(cabinet) and is_an_hour_away(cabinet) {
      result.moves.count(move => move.to == name) == 0 and every label: Text {
        if @reservations.row(label) == name { (old @reservations).row(label) == name }
      }
    }
  }

  // No other cabinet delays a move.
  claim every name: Text {
    result.delayed.count(move => move.to == name) == 0
      or (@cabinets.row(name) is some(cabinet) and is_an_hour_away(cabinet))
  }

  claim every move in result.moves { @reservations.row(move.tray) == move.to }
  claim every move in result.delayed {
    @reservations.row(move.tray) == move.to and (old @reservations).row(move.tray) == move.to
  }

  // No tray that has to move is left off the list.
  claim every label: Text {
    if @trays.row(label) is some(tray) and @has_to_move(tray, now) { result.has_to_move(label) }
  }

  // Nor is a finished tray that's still in a cabinet.
  claim every label: Text {
    if @trays.row(label) is some(tray) and tray.is_done() and tray.cabinet is some(name) {
      @cabinets.row(name) is none or any job in result.take_out { job.tray == label }
    }
  }

  sites = @sites()
  bench = @bench()
  earlier = @reservations.all().to_map()
  plan = planner.plan(sites, bench, earlier, now)
  @reserve(plan.moves + plan.delayed, earlier)
  plan
}

// An unfinished tray has to move if it's on the bench, its cabinet isn't working, or it has earned
// nothing for two hours.
spec fn State.has_to_move(self, tray: Tray, now: Moment) -> Bool {
  if tray.is_done() { return false }
  name = tray.cabinet else return true
  cabinet = @cabinets.row(name) else return false
  cabinet.status(now) != :working or tray.has_stalled()
}

// Replaces the `earlier` reservations with a place for each move.
fn State.reserve(edit self, moves: [Move], earlier: Map<Text, Text>) {
  proved require every label: Text { earlier.get(label) == @reservations.row(label) }
  claim every name: Text { @reserved(name) <= moves.count(move => move.to == name) } by {
    reserved_by_moves(self, moves, name)
  }

  claim every move in moves { @reservations.row(move.tray) == move.to }
  claim every label: Text {
    @reservations.row(label) is none or any move in moves { move.tray == label }
  }

  planned = Map.of(moves, move => (move.tray, move.to else panic("a move has a destination")))
  if planned.size != moves.size { panic("no tray is moved twice") }

  prove every move in moves { planned.get(move.tray) == move.to }

  // Only what has changed is written, since technicians may ask often.
  for label, _ in earlier {
    invariant every other: Text {
      @reservations.row(other)
        == if _rest.has(other) or planned.has(other) { earlier.get(other) } else { none }
    }

    if not planned.has(label) { @reservations.remove(label) }
  }

  for label, name in planned {
    invariant every other: Text {
      @reservations.row(other)
        == if _rest.has(other) { earlier.get(other) } else { planned.get(other) }
    }

    if earlier.get(label) != name { @reservations.put(label, name) }
  }
}

// Records a cabinet's report, and returns its next program.
pub fn State.take_report(edit self, name: Str, report: Report) -> Program? {
  claim every other: Text {
    if succeeds and (old self).fits(other) { @fits(other) }
  }

  spec running = (old @cabinets).row(name)?.program
  claim if succeeds {
    every label: Text {
      is_passed_on((old @trays).row(label), @trays.row(label), name, report, running)
    }
  }

  claim if succeeds {
    @keeps_closed(old self) and every label: Text { @continues_record_of(label, old self) }
  }

  claim if succeeds and result is some(program) {
    @would_suit(name, program) and @cabinets.row(name)?.program == program
  }

  // A cabinet is left with its old program only if no program at all would do.
  claim if succeeds and result is none {
    @cabinets.row(name)?.program == (old @cabinets).row(name)?.program
      and every program: Program { not @would_suit(name, program) }
  }

  var cabinet = @cabinet(name)
  cabinet.observe(report)
  @pass_to_trays(name, report, cabinet.program)

  // This comes second, since the report may have moved some trays on to their next stage.
  expected = @labels_expected_in(name).map(label => @tray(label).needs())
  program = climate.choose_program(cabinet.limits, @needs_in(name), expected)
  cabinet.program = program else cabinet.program
  @cabinets.put(name, cabinet)
  program
}

// The cabinet can run this program, and it's within the current ranges of every tray there.
spec fn State.would_suit(self, name: Str, program: Program) -> Bool {
  cabinet = @cabinets.row(name) else return false
  climate.is_within(program, cabinet.limits) and every label: Text {
    if @trays.row(label) is some(tray) and tray.cabinet == name {
      climate.is_within(program, tray.stages[tray.stage].needs)
    }
  }
}

// Has each tray in a cabinet count its report. `running` is the program that it had at the time.
fn State.pass_to_trays(edit self, name: Str, report: Report, running: Program?) {
  claim every other: Text { @held(other) == (old self).held(other) }
  claim every label: Text {
    is_passed_on((old @trays).row(label), @trays.row(label), name, report, running)
  }

  claim every label: Text { @continues_record_of(label, old self) }
  claim @keeps_closed(old self)

  held = @trays.all_with_key(it => it.cabinet, name).to_list()
  for done, (label, tray) in held {
    invariant every other: Text {
      if any i in 0..done { held[i].0 == other } {
        is_passed_on((old @trays).row(other), @trays.row(other), name, report, running)
      } else {
        identical(@trays.row(other), (old @trays).row(other))
      }
    }

    invariant every other: Text { @continues_record_of(other, old self) }

    prove @trays.row(label)?.cabinet == name
    var observed = tray
    closed = observed.record_report(report, running)
    @save_tray(label, observed, closed)
  }
}

spec fn State.continues_record_of(self, label: Str, before: State) -> Bool {
  was = before.trays.row(label) else return true
  tray = @trays.row(label) else return false
  continues_record(was, tray, @spells.row((label, was.record.closed_spells)))
}

spec fn State.keeps_closed(self, before: State) -> Bool {
  every key: (Text, Int) {
    (before.spells.row(key) is none or identical(@spells.row(key), before.spells.row(key)))
      and (before.interruptions.row(key) is none
        or identical(@interruptions.row(key), before.interruptions.row(key)))
  }
}

// A report from the cabinet `name` counts for each tray in it, and for no other.
spec fn is_passed_on(
  before: Tray?,
  after: Tray?,
  name: Str,
  report: Report,
  running: Program?,
) -> Bool {
  if before is some(was) and was.cabinet == name {
    after is some(tray)
      and tray.cabinet == name
      and tray.stages == was.stages
      and earns_what_is_shown(was, tray, report, running)
      and tray.counts_misses(was, :day, report, running)
      and tray.counts_misses(was, :night, report, running)
      and tray.counts_stalling(was, report, running)
  } else {
    identical(after, before)
  }
}

// ## Rules for every change

pub State is saved_state.Stored {
  // A cabinet's key may be replaced while one of its requests is under way.
  fn check_caller(self, user: saved_state.AppUser, _now: Moment) {
    hash = user.key_hash else return
    if @cabinet_with_key(hash) is none { fail error.new(401, code: "key_replaced") }
  }

  fn rules(before: State, after: State, edit tx: Tx) {
    State { cabinets, trays, reservations, spells, interruptions } = after

    programs_suit = cabinets.all_changes(before.cabinets, (name, old_cabinet, cabinet) => {
      program = cabinet?.program else return true
      old_cabinet?.program == program
        or trays
          .all_with_key(it => it.cabinet, name)
          .values()
          .all(tray => tray.needs().allow(program))
    })

    kept_programs_suit =
      tx.keeps_rule("a new program suits every tray in the cabinet", programs_suit)
    proved require kept_programs_suit

    trays_fit = trays.all_new_values(
      before.trays,
      tray => tray.cabinet,
      cabinet => { after.has_enough_places(cabinet else return true) },
    )
      and reservations.all_changes(
        before.reservations,
        (_, _, name) => after.has_enough_places(name else return true),
      )
      and cabinets.all_changes(before.cabinets, (name, _, _) => after.has_enough_places(name))

    tx.guard_rule("a cabinet has a place for each tray that it holds or expects", trays_fit)

    trouble_is_counted = cabinets.all_changes(before.cabinets, (_, old_cabinet, new_cabinet) => {
      cabinet = new_cabinet else return true
      was = old_cabinet else return has_no_time_away(cabinet)
      keeps_time_away(was, cabinet) or counts_time_away(was, cabinet)
    })

    kept_trouble_is_counted =
      tx.keeps_rule("a cabinet's time away is just what its reports show", trouble_is_counted)
    proved require kept_trouble_is_counted

    refuges_are_sound = trays.all_changes(before.trays, (_, old_tray, new_tray) => {
      was = old_tray else return true
      name = new_tray?.cabinet else return true
      cabinet = before.cabinets.get(name) else return true
      was.cabinet == name or not is_an_hour_away(cabinet)
    })

    kept_refuges_are_sound = tx.keeps_rule(
      "no tray enters a cabinet that's an hour away from its program",
      refuges_are_sound,
    )
    proved require kept_refuges_are_sound

    time_is_earned = trays.all_changes(before.trays, (_, old_tray, new_tray) => {
      tray = new_tray else return true
      was = old_tray else return tray.stage == 0 and tray.earned == 0s and tray.met_at is none
      if earns_nothing(was, tray) { return true }
      name = was.cabinet else return false
      report = cabinets.get(name)?.last_report else return false
      running = before.cabinets.get(name)?.program
      tray.cabinet == name
        and report.at == tx.now
        and earns_what_is_shown(was, tray, report, running)
    })

    kept_time_is_earned =
      tx.keeps_rule("a tray earns just the time that its cabinet's reports show", time_is_earned)
    proved require kept_time_is_earned

    stages_last = trays.all_changes(before.trays, (_, old_tray, new_tray) => {
      was = old_tray else return true
      tray = new_tray else return true
      tray.stages == was.stages or changes_only_hours(was, tray)
    })

    kept_stages_last =
      tx.keeps_rule("a tray's stages change only in hours that it has yet to earn", stages_last)
    proved require kept_stages_last

    holds_last = trays.all_changes(before.trays, (_, old_tray, new_tray) => {
      was = old_tray else return true
      tray = new_tray else return true
      name = was.cabinet else return true
      tray.cabinet != name or keeps_holds(was, tray, cabinets.get(name)?.last_report)
    })

    kept_holds_last =
      tx.keeps_rule("a tray is held back until what it missed is met, or it's moved", holds_last)
    proved require kept_holds_last

    stalls_last = trays.all_changes(before.trays, (_, old_tray, new_tray) => {
      was = old_tray else return true
      tray = new_tray else return true
      (tray.cabinet, tray.stage, tray.earned) != (was.cabinet, was.stage, was.earned)
        or was.cabinet is none
        or was.is_finished()
        or not lasts_two_hours(was.stalling)
        or lasts_two_hours(tray.stalling)
    })

    kept_stalls_last = tx.keeps_rule("a tray stays stalled until it earns or is moved", stalls_last)
    proved require kept_stalls_last

    // Otherwise a tray could miss a bad report, and earn the time on both sides of it.
    reports_reach_trays = cabinets.all_changes(before.cabinets, (name, old_cabinet, cabinet) => {
      report = cabinet?.last_report else return true
      old_cabinet?.last_report == report
        or trays
          .all_with_key(it => it.cabinet, name)
          .values()
          .all(tray => is_timed_from(tray, report))
    })

    kept_reports_reach_trays =
      tx.keeps_rule("a report reaches every tray in the cabinet", reports_reach_trays)
    proved require kept_reports_reach_trays

    spells_follow = trays.all_changes(before.trays, (label, old_tray, new_tray) => {
      was = old_tray else return true
      tray = new_tray else return true
      has_closed_one = tray.record.closed_spells != was.record.closed_spells
      closed = if has_closed_one { spells.get((label, was.record.closed_spells)) } else { none }
      continues_record(was, tray, closed)
    })

    kept_spells_follow =
      tx.keeps_rule("a tray's spells follow one another, and hold what it earns", spells_follow)
    proved require kept_spells_follow

    records_resume = trays.all_changes(before.trays, (label, old_tray, new_tray) => {
      was = old_tray else return true
      tray = new_tray else return true
      if not was.is_finished() or tray.is_finished() { return true }
      resumes_record(was, tray, before.spells.get((label, was.record.closed_spells - 1)))
    })

    kept_records_resume =
      tx.keeps_rule("a finished tray that goes on leaves no gap in its record", records_resume)
    proved require kept_records_resume

    records_last = spells.all_changes(before.spells, (key, old_spell, spell) => {
      old_spell is none or (spell is none and not trays.has(key.0))
    })
      and interruptions.all_changes(before.interruptions, (key, was, interruption) => {
        was is none or (interruption is none and not trays.has(key.0))
      })

    kept_records_last =
      tx.keeps_rule("what's closed in a record stays as it is, until its tray goes", records_last)
    proved require kept_records_last

    // Each route checks its caller. These cover one that's added later, and takes the wrong kind.
    reports_are_own = cabinets.all_changes(before.cabinets, (name, old_cabinet, cabinet) => {
      report = cabinet?.last_report else return true
      old_cabinet?.last_report == report
        or (tx.role == cabinet_role and tx.user_id == cabinet_id(name))
    })

    tx.guard_rule("only a cabinet reports its own conditions", reports_are_own)

    outages_last = cabinets.all_changes(before.cabinets, (_, old_cabinet, cabinet) => {
      old_cabinet?.outage is none or cabinet?.outage is not none or tx.role == technician_role
    })

    tx.guard_rule("only a technician ends an outage", outages_last)

    roles_are_kept = trays.all_changes(before.trays, (_, old_tray, new_tray) => {
      if old_tray is some(was) and new_tray is some(tray) {
        (tray.cabinet == was.cabinet or tx.role == technician_role)
          and (tray.stages == was.stages or tx.role == botanist_role)
      } else {
        tx.role == botanist_role
      }
    })

    tx.guard_rule(
      "only botanists add or delete trays or set their hours, and only technicians move them",
      roles_are_kept,
    )

    tx.guard_rule(
      "there are at most 200 cabinets",
      cabinets.size() <= max_cabinets,
      message: "There are too many cabinets.",
    )

    // A tray can always be taken out of a cabinet, however many are waiting.
    tx.guard_rule(
      "a new tray doesn't make more than 10,000 that wait for a cabinet",
      trays.size() <= before.trays.size()
        or trays.count_by(it => it.is_waiting, true) <= max_waiting_trays,
      message: "Too many trays are waiting for a cabinet.",
    )

    // So the guard on places above refuses nothing, unless the saved data was overfull already.
    if not tx.skips_proof {
      proved require every name: Text {
        if before.fits(name) { after.fits(name) }
      }
    }
  }
}

// These say what `Tray.move_to`, `Tray.observe` and `State.set_hours` may do, so they mustn't share
// their code.

fn changes_only_hours(was: Tray, tray: Tray) -> Bool {
  was == Tray { ..tray, stages: was.stages, record: was.record }
    and (tray.record == was.record or was.is_finished())
    and not tray.is_finished()
    and tray.stages.size == was.stages.size
    and every i, stage in tray.stages {
      (stage.name, stage.needs) == (was.stages[i].name, was.stages[i].needs)
        and (i >= was.stage or stage.hours == was.stages[i].hours)
    }
}

// A tray's next report counts from `met_at`, so a tray that moves can't take that with it.
fn earns_nothing(was: Tray, tray: Tray) -> Bool {
  tray.stage == was.stage
    and tray.earned == was.earned
    and (tray.met_at is none or (tray.met_at == was.met_at and tray.cabinet == was.cabinet))
}

fn earns_what_is_shown(was: Tray, tray: Tray, report: Report, running: Program?) -> Bool {
  is_suited = running is some(program) and was.needs().allow(program)
  is_held_back = lasts_two_hours(was.missed_day) or lasts_two_hours(was.missed_night)
  gap = report.at - (was.met_at else report.at)
  counts = is_suited and not is_held_back and report.meets(was.needs()) and 0s < gap <= 15m
  shown = if counts { gap } else { 0s }
  wanted = was.stages[was.stage].hours * 1h
  due = if was.earned + shown >= wanted and was.stage + 1 < was.stages.size {
    (was.stage + 1, 0s)
  } else {
    (was.stage, min(was.earned + shown, wanted))
  }

  (tray.stage, tray.earned) == due and is_timed_from(tray, report)
}

fn is_timed_from(tray: Tray, report: Report) -> Bool {
  tray.met_at == if report.meets(tray.needs()) { some(report.at) } else { none }
}

fn keeps_holds(was: Tray, tray: Tray, last_report: Report?) -> Bool {
  had_day = last_report is some(report) and report.meets_as(:day, was.needs())
  had_night = last_report is some(report) and report.meets_as(:night, was.needs())
  (had_day or not lasts_two_hours(was.missed_day) or lasts_two_hours(tray.missed_day))
    and (had_night or not lasts_two_hours(was.missed_night) or lasts_two_hours(tray.missed_night))
}

fn lasts_two_hours(run: Lapse?) -> Bool { run is some(lapse) and lapse.until - lapse.since >= 2h }

// These say what a Cabinet's methods may do, so they mustn't share their code either.

fn has_no_time_away(cabinet: Cabinet) -> Bool {
  cabinet.bad_time == 0s and cabinet.away is none and not cabinet.was_an_hour_away
}

// Without a report, a cabinet's counts stay as they are, unless its outage ends.
fn keeps_time_away(was: Cabinet, cabinet: Cabinet) -> Bool {
  if cabinet.last_report != was.last_report { return false }
  if was.outage is not none and cabinet.outage is none { return has_no_time_away(cabinet) }
  (cabinet.bad_time, cabinet.away, cabinet.was_an_hour_away)
    == (was.bad_time, was.away, was.was_an_hour_away)
}

fn counts_time_away(was: Cabinet, cabinet: Cabinet) -> Bool {
  report = cabinet.last_report else return false
  is_away = was.program is some(program) and not report.follows(program)
  gap = report.at - (was.last_report?.at else report.at)
  change = if gap <= 0s or gap > 15m { 0s } else if is_away { gap } else { 0s - gap }
  run = Lapse { since: min(was.away?.since else report.at, report.at), until: report.at }
  has_drifted = cabinet.bad_time >= 4h or lasts_two_hours(cabinet.away)
  cabinet.bad_time == max(was.bad_time + change, 0s)
    and cabinet.away == (if is_away { some(run) } else { none })
    and cabinet.was_an_hour_away == (is_away and is_an_hour_away(was))
    and cabinet.outage
      == (if was.outage is none and has_drifted { some(:drifted) } else { was.outage })
}

fn is_an_hour_away(cabinet: Cabinet) -> Bool {
  cabinet.was_an_hour_away or (cabinet.away is some(run) and run.until - run.since >= 1h)
}
