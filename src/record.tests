// What goes into a tray's record. Moves and reports go straight to the State, so their times are
// exact.
import error
import ./record { Extremes, Period }
import ./record_routes { RecordView }
import ./samples { alternating, between, cold, stage, warm }
import ./state { State }
import ./timeline { add_cabinet, at, holding, report, run }
import ./tray { Stages, Tray }

fn State.record(self, label: Str, now: Moment) -> RecordView {
  record_routes.view(self, label, now)
}

fn period(from: Moment, until: Moment?) -> Text {
  "{clock_face(from)} to {until.map(end => clock_face(end)) else "open"}"
}

fn clock_face(moment: Moment) -> Text {
  minutes = (moment - Moment.epoch()) / 1m
  "{(minutes / 60).zero_pad(2)}:{(minutes % 60).zero_pad(2)}"
}

fn temperatures(readings: Extremes?) -> Text {
  celsius = readings?.celsius else return "no readings"
  "{celsius.min} to {celsius.max} °C"
}

// Describes each spell, with its counts as earned/lost/unknown.
fn State.spells_at(self, label: Str, now: Moment) -> List<Text> {
  @record(label, now).spells.map(spell => {
    counts = "{spell.earned_seconds}/{spell.lost_seconds}/{spell.unknown_seconds}"
    place = "{spell.stage} in {spell.cabinet else "bench"}"
    "{place}, {period(spell.from, spell.until)}, {counts}, {temperatures(spell.readings)}"
  })
}

fn State.interruptions_at(self, label: Str, now: Moment) -> List<Text> {
  shown = @record(label, now).interruptions
  expect @tray(label).record.interruption_count(now) == shown.size
  shown.map(each => "{each.stage}, {period(each.from, each.until)}, {temperatures(each.readings)}")
}

// ## Spells

test "a record starts when its tray first enters a cabinet" {
  var state = State {}
  state.trays.insert("t", Tray { sample: "", stages: [stage(1, cold)] })
  state.take_out("t", at(8, 0))
  record = state.record("t", at(8, 30))
  expect record.spells.is_empty() and not record.is_partial
}

test "each stage has its spell, and the record ends at the report that finishes the tray" {
  var state = holding([("t", [stage(1, cold), stage(1, warm)])])
  run(edit state, "A", 5, at(9, 0), at(10, 0))
  report(edit state, "A", 12, at(10, 10))
  run(edit state, "A", 20, at(10, 20), at(11, 30))
  expect state.spells_at("t", at(11, 30)) == [
    "0 in A, 08:55 to 10:00, 3600/0/300, 5.0 to 5.0 °C",
    "1 in A, 10:00 to 11:20, 3600/1200/0, 12.0 to 20.0 °C",
  ]

  record = state.record("t", at(11, 30))
  state.take_out("t", at(12, 0))
  expect state.record("t", at(23, 0)) == record and not record.is_partial
  expect record.interruptions.is_empty()
}

// The tray c is chilled for an hour, spends three at 24 °C, and is rescued.
fn rescued() -> State {
  var state = holding([("c", [stage(1000, cold)])])
  run(edit state, "A", 5, at(9, 0), at(10, 0))
  run(edit state, "A", 24, at(10, 10), at(13, 0))
  add_cabinet(edit state, "B", at(13, 0))
  state.put_in("c", "B", at(13, 5))
  run(edit state, "B", 5, at(13, 10), at(13, 20))
  state
}

test "a move closes one spell and opens the next, which is counted up to now" {
  expect rescued().spells_at("c", at(13, 25)) == [
    "0 in A, 08:55 to 13:05, 3600/10800/600, 5.0 to 24.0 °C",
    "0 in B, 13:05 to open, 600/0/600, 5.0 to 5.0 °C",
  ]
}

test "what's left over as a stage ends is lost, and so is waiting for the next to start" {
  var state = holding([("c", [stage(1000, cold)]), ("t", [stage(1, cold), stage(1000, warm)])])
  report(edit state, "A", 5, at(9, 0))
  run(edit state, "A", 5, at(9, 5), at(14, 5))
  expect state.spells_at("t", at(14, 5)) == [
    "0 in A, 08:55 to 10:05, 3600/300/300, 5.0 to 5.0 °C",
    "1 in A, 10:05 to open, 0/14400/0, 5.0 to 5.0 °C",
  ]

  for label in ["c", "t"] { expect state.interruptions_at(label, at(14, 5)).is_empty() }
}

test "the bench has its spell, and a request that leaves a tray where it is opens none" {
  var state = holding([("c", [stage(1000, cold)])])
  run(edit state, "A", 5, at(9, 0), at(9, 10))
  state.put_in("c", "A", at(9, 15))
  report(edit state, "A", 5, at(9, 20))
  expect state.put_in("c", "Z", at(9, 25)) fails
  report(edit state, "A", 5, at(9, 30))
  state.take_out("c", at(9, 35))
  report(edit state, "A", 5, at(9, 40))
  state.take_out("c", at(9, 42))
  state.put_in("c", "A", at(9, 45))
  run(edit state, "A", 5, at(9, 50), at(10, 0))
  expect state.spells_at("c", at(10, 0)) == [
    "0 in A, 08:55 to 09:35, 1800/0/600, 5.0 to 5.0 °C",
    "0 in bench, 09:35 to 09:45, 0/0/600, no readings",
    "0 in A, 09:45 to open, 600/0/300, 5.0 to 5.0 °C",
  ]
}

test "time is kept exactly, and rounded down only to be shown" {
  var state = holding([("c", [stage(1000, cold)])])
  for step in 0..9 {
    report(edit state, "A", if step < 5 { 5 } else { 9 }, at(9, 0) + step * 700ms)
  }

  expect state.spells_at("c", at(9, 1)) == ["0 in A, 08:55 to open, 2/2/354, 5.0 to 9.0 °C"]
}

test "if the clock is set back, no spell ends before it starts, and no count is negative" {
  var state = holding([("c", [stage(1000, cold)])])
  run(edit state, "A", 5, at(9, 0), at(9, 10))
  run(edit state, "A", 5, at(8, 0), at(8, 10))
  expect state.spells_at("c", at(8, 10)) == ["0 in A, 08:55 to open, 1200/0/0, 5.0 to 5.0 °C"]
  state.take_out("c", at(8, 15))
  expect state.spells_at("c", at(9, 0)) == [
    "0 in A, 08:55 to 08:55, 1200/0/0, 5.0 to 5.0 °C",
    "0 in bench, 08:55 to open, 0/0/300, no readings",
  ]
}

// ## Interruptions

test "an interruption runs from one report that earns to the next, across a move" {
  expect rescued().interruptions_at("c", at(13, 25)) == ["0, 10:00 to 13:20, 5.0 to 24.0 °C"]
}

test "an interruption shows after two hours, even if no report has come" {
  var state = holding([("c", [stage(1000, cold)])])
  run(edit state, "A", 5, at(9, 0), at(9, 10))
  expect state.interruptions_at("c", at(11, 10) - 1us).is_empty()
  expect state.interruptions_at("c", at(11, 10)) == ["0, 09:10 to open, no readings"]
  expect state.spells_at("c", at(11, 10)) == ["0 in A, 08:55 to open, 600/0/7500, 5.0 to 5.0 °C"]

  run(edit state, "A", 5, at(11, 20), at(11, 30))
  expect state.interruptions_at("c", at(11, 30)) == ["0, 09:10 to 11:30, 5.0 to 5.0 °C"]
  expect state.spells_at("c", at(11, 30)) == ["0 in A, 08:55 to open, 1200/0/8100, 5.0 to 5.0 °C"]
}

test "under two hours without earning is no interruption, and its readings aren't kept" {
  var state = holding([("c", [stage(1000, cold)])])
  run(edit state, "A", 3, at(9, 0), at(9, 10))
  report(edit state, "A", 30, at(9, 20))
  run(edit state, "A", 4, at(10, 59), at(11, 9))
  report(edit state, "A", 5, at(13, 0))
  report(edit state, "A", 7, at(13, 9))
  expect state.interruptions_at("c", at(13, 9)) == ["0, 11:09 to 13:09, 5.0 to 5.0 °C"]
}

test "a tray that's held back through a good morning is interrupted" {
  var state = holding([("t", [stage(1000, alternating)])], since: at(5, 55))
  run(edit state, "A", 20, at(6, 0), at(15, 50))
  run(edit state, "A", 6.5, at(16, 0), at(29, 50))
  run(edit state, "A", 20, at(30, 0), at(33, 0))
  expect state.spells_at("t", at(33, 0))
    == ["0 in A, 05:55 to open, 35400/61800/300, 6.5 to 20.0 °C"]
  expect state.interruptions_at("t", at(33, 0)) == ["0, 15:50 to open, 6.5 to 20.0 °C"]
}

test "the report that ends a stage may end an interruption, and starts none" {
  stages: Stages = if each(true, false) {
    [stage(1, cold)]
  } else {
    [stage(1, cold), stage(1, warm)]
  }

  var state = holding([("t", stages)])
  run(edit state, "A", 5, at(9, 0), at(9, 50))
  run(edit state, "A", 5, at(12, 0), at(12, 10))
  expect state.interruptions_at("t", at(23, 0)) == ["0, 09:50 to 12:10, 5.0 to 5.0 °C"]
}

// ## Setting a stage's hours

fn State.progress(self, label: Str) -> (Int, Duration) { (@tray(label).stage, @tray(label).earned) }

test "a stage that's made longer ends at its new hours, and the change costs no time" {
  var state = holding([("t", [stage(1, between(4, 6)), stage(1, warm)])])
  run(edit state, "A", 5, at(9, 0), at(9, 30))
  state.set_hours_and_resume("t", 0, 2)
  expect state.progress("t") == (0, 30m)
  run(edit state, "A", 5, at(9, 40), at(10, 0))
  expect state.progress("t") == (0, 1h)
  run(edit state, "A", 5, at(10, 10), at(11, 0))
  expect state.progress("t") == (1, 0s)
  expect state.spells_at("t", at(11, 0)) == [
    "0 in A, 08:55 to 11:00, 7200/0/300, 5.0 to 5.0 °C",
    "1 in A, 11:00 to open, 0/0/0, no readings",
  ]
}

test "a stage that's made shorter finishes its tray sooner" {
  var state = holding([("c", [stage(1000, between(4, 6))])])
  run(edit state, "A", 5, at(9, 0), at(9, 30))
  state.set_hours_and_resume("c", 0, 1)
  run(edit state, "A", 5, at(9, 40), at(10, 0))
  expect state.tray("c").is_finished() and state.progress("c") == (0, 1h)
  expect state.replan(at(10, 0)).take_out.map(job => job.tray) == ["c"]
  expect not state.record("c", at(10, 0)).is_partial
}

test "setting a later stage's hours leaves the current one as it was" {
  var state = holding([("t", [stage(1, between(4, 6)), stage(1000, warm)])])
  run(edit state, "A", 5, at(9, 0), at(9, 30))
  state.set_hours_and_resume("t", 1, 1)
  run(edit state, "A", 5, at(9, 40), at(10, 0))
  expect state.progress("t") == (1, 0s)
  run(edit state, "A", 20, at(10, 10), at(11, 0))
  expect not state.tray("t").is_finished()
  report(edit state, "A", 20, at(11, 10))
  expect state.tray("t").is_finished()
}

test "a stage can be cut to any hours that its tray has yet to earn" {
  var state = holding([("t", [stage(9, cold), stage(9, cold)][..each(1, 2)])])
  run(edit state, "A", 5, at(9, 0), at(9, 50))
  report(edit state, "A", 5, at(10, 0) - 1us)
  for hours in [1, 9] { state.set_hours_and_resume("t", 0, hours) }
  report(edit state, "A", 5, at(10, 0))
  expect state.set_hours_and_resume("t", 0, 1) fails error.Error { status: 409, .. }
}

// The tray c finishes at 10:00, and is still in A.
fn finished() -> State {
  var state = holding([("c", [stage(1, between(4, 6))])])
  run(edit state, "A", 5, at(9, 0), at(10, 0))
  state
}

test "a finished tray that's given more hours goes on, with no gap in its record" {
  var state = finished()
  run(edit state, "A", 5, at(10, 10), at(13, 0))
  state.set_hours_and_resume("c", 0, 2)
  expect state.progress("c") == (0, 1h) and not state.tray("c").is_finished()
  plan = state.replan(at(13, 5))
  expect (plan.moves + plan.stranded + plan.take_out).is_empty()
  expect state.interruptions_at("c", at(13, 5)) == ["0, 10:00 to open, 5.0 to 5.0 °C"]

  run(edit state, "A", 5, at(13, 10), at(14, 0))
  expect state.tray("c").is_finished() and not state.record("c", at(14, 0)).is_partial
  expect state.spells_at("c", at(14, 0)) == [
    "0 in A, 08:55 to 10:00, 3600/0/300, 5.0 to 5.0 °C",
    "0 in A, 10:00 to 14:00, 3600/10800/0, 5.0 to 5.0 °C",
  ]
  expect state.interruptions_at("c", at(14, 0)) == ["0, 10:00 to 13:10, 5.0 to 5.0 °C"]
}

test "the heat that a finished tray went through is in its record once it goes on" {
  var state = finished()
  run(edit state, "A", 40, at(10, 10), at(11, 20))
  run(edit state, "A", 5, at(11, 30), at(11, 40))
  first = "0 in A, 08:55 to 10:00, 3600/0/300, 5.0 to 5.0 °C"
  expect state.spells_at("c", at(11, 45)) == [first]

  state.set_hours_and_resume("c", 0, 2)
  run(edit state, "A", 5, at(11, 50), at(12, 40))
  expect state.tray("c").is_finished() and state.interruptions_at("c", at(12, 40)).is_empty()
  expect state.spells_at("c", at(12, 40))
    == [first, "0 in A, 10:00 to 12:40, 3600/6000/0, 5.0 to 40.0 °C"]
}

test "a tray whose needs were missed while it was finished is listed as soon as it goes on" {
  var state = finished()
  run(edit state, "A", 6.5, at(10, 10), at(12, 10))
  state.set_hours_and_resume("c", 0, 2)
  expect state.replan(at(12, 15)).stranded.map(move => move.reason) == [:needs_not_met]
  report(edit state, "A", 5, at(12, 20))
  expect state.spells_at("c", at(12, 20))[1] == "0 in A, 10:00 to open, 0/8400/0, 5.0 to 6.5 °C"
}

// ## Finding trays

fn State.finds_c(self, name: Str, period: Period) -> Bool {
  @was_in("c", @tray("c"), name, period, at(13, 25))
}

test "a tray was in a cabinet if a spell there touches the period, ends included" {
  var state = rescued()
  state.remove_cabinet("A")
  expect state.finds_c("A", Period {}) and not state.finds_c("Z", Period {})
  expect state.finds_c("A", Period { since: at(13, 5) })
  expect not state.finds_c("A", Period { since: at(13, 6) })
  expect state.finds_c("B", Period { until: at(13, 5) })
  expect not state.finds_c("B", Period { until: at(13, 4) })
  expect state.finds_c("B", Period { since: at(13, 25) })
  expect not state.finds_c("B", Period { since: at(13, 26) })
  expect state.finds_c("A", Period { since: at(11, 0), until: at(11, 0) })
}

test "a tray wasn't in a cabinet between two of its spells there" {
  var state = holding([("c", [stage(1000, cold)])])
  state.take_out("c", at(9, 0))
  state.put_in("c", "A", at(9, 10))
  expect not state.finds_c("A", Period { since: at(9, 1), until: at(9, 9) })
}

// ## Trays that are older than records

// The tray c is in A, as a release that kept no records would leave it after a good report at
// 09:30.
fn stored_with(earned: Duration, stages: Stages = [stage(1000, cold)]) -> State {
  var state = State {}
  add_cabinet(edit state, "A", at(8, 50))
  state.trays.insert("c", Tray { sample: "", stages, earned, cabinet: "A", met_at: at(9, 30) })
  state.edit_cabinet("A", a => { a.program = cold.middle() })
  state
}

test "a stored tray keeps its progress, and its record starts at its next report" {
  (earned, is_partial) = each((30m, true), (0s, false))
  var state = stored_with(earned)
  expect state.spells_at("c", at(9, 35)).is_empty()
  expect state.record("c", at(9, 35)).is_partial == is_partial

  run(edit state, "A", 5, at(9, 40), at(9, 50))
  expect state.tray("c").earned == earned + 20m and state.record("c", at(9, 50)).is_partial
  expect state.spells_at("c", at(9, 50)) == ["0 in A, 09:40 to open, 600/0/0, 5.0 to 5.0 °C"]
}

test "a stored tray's record starts at a move, and is whole if it had earned nothing" {
  var state = stored_with(0s)
  state.take_out("c", at(9, 35))
  expect state.spells_at("c", at(9, 45)) == ["0 in bench, 09:35 to open, 0/0/600, no readings"]
  expect not state.record("c", at(9, 45)).is_partial
}

test "a stored tray's first report may end its stage" {
  var state = stored_with(55m, [stage(1, cold), stage(1, warm)])
  report(edit state, "A", 5, at(9, 40))
  expect state.spells_at("c", at(9, 45)) == [
    "0 in A, 09:40 to 09:40, 0/0/0, 5.0 to 5.0 °C",
    "1 in A, 09:40 to open, 0/0/300, no readings",
  ]
  expect state.record("c", at(9, 45)).is_partial
}

test "a stored tray's interruption starts no earlier than its record" {
  var state = stored_with(30m)
  expect state.interruptions_at("c", at(12, 0)).is_empty()
  report(edit state, "A", 5, at(9, 40))
  expect state.interruptions_at("c", at(12, 0)) == ["0, 09:40 to open, no readings"]
}

test "a stored tray that had finished gets no spells" {
  var state = stored_with(1h, [stage(1, cold)])
  report(edit state, "A", 5, at(9, 40))
  state.take_out("c", at(9, 45))
  expect state.spells_at("c", at(9, 50)).is_empty() and state.record("c", at(9, 50)).is_partial
}

test "a stored tray that had finished can go on, and its record starts at its next report or move" {
  var state = stored_with(1h, [stage(1, cold)])
  is_taken_out = each(true, false)
  if is_taken_out { state.take_out("c", at(9, 32)) }
  state.set_hours_and_resume("c", 0, 2)
  expect state.spells_at("c", at(9, 35)).is_empty()

  if is_taken_out {
    report(edit state, "A", 5, at(9, 35))
    state.put_in("c", "A", at(9, 40))
  }

  run(edit state, "A", 5, at(9, 40), at(9, 50))
  expect state.spells_at("c", at(9, 50)) == ["0 in A, 09:40 to open, 600/0/0, 5.0 to 5.0 °C"]
  expect state.record("c", at(9, 50)).is_partial
}

test "a stored tray that had finished takes in the reports that were kept, when it goes on" {
  var state = stored_with(1h, [stage(1, cold)])
  run(edit state, "A", 40, at(9, 40), at(9, 50))
  state.set_hours_and_resume("c", 0, 2)
  expect state.spells_at("c", at(9, 55)) == ["0 in A, 09:40 to open, 0/600/300, 40.0 to 40.0 °C"]
}

test "reports that an earlier release didn't keep for a finished tray stay unknown" {
  var state = finished()
  run(edit state, "A", 40, at(10, 10), at(11, 0))
  _ = state.trays.update("c", tray => { tray.record.overstay = none })
  run(edit state, "A", 9, at(11, 10), at(11, 20))
  state.set_hours_and_resume("c", 0, 2)
  expect state.spells_at("c", at(11, 20))[1] == "0 in A, 10:00 to open, 0/600/4200, 9.0 to 9.0 °C"
}
