// What a tray earns over days of reports, and whether it's listed. The reports go straight to the
// State, so their times are exact.
import ./cabinet { Cabinet }
import ./climate { Level, Range, Ranges }
import ./planner { Reason }
import ./reading { Report }
import ./samples { alternating, any_climate, between, cold, stage }
import ./state { State }
import ./tray { Stages, Tray }

// Times count from a midnight in UTC.
fn moment(utc: Duration) -> Moment { Moment.epoch() + utc }

// It has no lamps, so it's following its program when it reports darkness by day.
fn State.add_cabinet(edit self, name: Str, utc: Duration) {
  limits = Ranges { ..any_climate, light_percent: Range { min: 0, max: 0 } }
  @cabinets.insert(name, Cabinet { places: 2, limits, key_hash: name })
  @report(name, 20, utc)
}

// Returns a bank whose one cabinet, A, has reported once and then been given these trays.
fn holding(trays: [(Text, Stages)]) -> State {
  var state = State {}
  state.add_cabinet("A", 0s)
  for (label, stages) in trays {
    state.trays.insert(label, Tray { sample: "", stages })
    state.put_in(label, "A", moment(0s))
  }

  state
}

fn State.report(edit self, name: Str, celsius: Level, utc: Duration) {
  _ = @take_report(name, Report { at: moment(utc), reading: samples.reading(celsius) })
}

// Has A report at `first`, and then every ten minutes up to `last`.
fn State.run(edit self, celsius: Level, first: Duration, last: Duration) {
  for step in 0..=(last - first) / 10m { @report("A", celsius, first + step * 10m) }
}

fn State.seconds(self, label: Str) -> Int { @tray(label).earned.seconds() }

// Returns the trays that a plan says have to move, and why.
fn State.listed(edit self, utc: Duration) -> List<(Text, Reason)> {
  plan = @replan(moment(utc))
  (plan.moves + plan.stranded).map(move => (move.tray, move.reason))
}

test "a tray earns nothing under a program that doesn't suit it, even on its cold nights" {
  var state = holding([("c", [stage(1000, cold)]), ("t", [stage(1, cold), stage(48, alternating)])])
  end = 5h + 5 * 24h
  state.run(5, 5h, end)
  expect state.tray("t").stage == 1 and state.seconds("t") == 0
  expect state.seconds("c") == 432_000
  expect state.listed(end) == [("t", :no_shared_program)] and state.reservations.size() == 0
}

test "a tray whose day was missed earns nothing until it has a day" {
  var state = holding([("t", [stage(1000, alternating)])])
  state.run(5, 6h, 29h + 50m)
  expect state.seconds("t") == 0
  state.report("A", 20, 30h)
  expect state.seconds("t") == 0
  state.report("A", 20, 30h + 10m)
  expect state.seconds("t") == 600
}

test "a day that's missed for under two hours holds nothing back" {
  (last_miss, night_seconds) = each((13h + 40m, 600), (13h + 50m, 0))
  var state = holding([("t", [stage(1000, alternating)])])
  state.report("A", 20, 11h + 40m)
  state.run(5, 11h + 50m, last_miss)
  state.run(5, 14h, 14h + 10m)
  expect state.seconds("t") == night_seconds
}

test "a silence doesn't join the end of one day to the start of the next" {
  var state = holding([("t", [stage(1000, alternating)])])
  state.run(5, 12h + 50m, 13h + 50m)
  state.report("A", 5, 30h)
  state.run(5, 42h, 42h + 10m)
  expect state.seconds("t") == 600
}

test "a tray whose night was missed earns nothing by day, and is listed, until it's moved" {
  var state = holding([("t", [stage(1000, alternating)])])
  state.run(20, 6h, 15h + 50m)
  state.run(6.5, 16h, 29h + 50m)
  state.run(20, 30h, 33h)
  expect state.cabinet("A").status(moment(33h)) == :working and state.seconds("t") == 35_400
  expect state.listed(33h) == [("t", :needs_not_met)]

  state.add_cabinet("B", 33h)
  state.put_in("t", "B", moment(33h))
  for utc in [33h + 10m, 33h + 20m] { state.report("B", 20, utc) }
  expect state.seconds("t") == 36_000 and state.listed(33h + 20m).is_empty()
}

// ## Trays that are earning nothing

test "a tray is listed if its cabinet reports too seldom, until it earns again" {
  var state = holding([("c", [stage(1000, cold)])])
  state.run(5, 9h + 30m, 9h + 40m)
  for step in 0..6 { state.report("A", 5, 10h + step * 20m) }
  expect state.listed(11h + 40m).is_empty()
  state.report("A", 5, 12h)
  expect state.listed(12h) == [("c", :needs_not_met)] and state.seconds("c") == 600
  state.report("A", 5, 12h + 5m)
  expect state.listed(12h + 5m).is_empty() and state.seconds("c") == 900
}

test "a tray is listed if its cabinet is good only once an hour" {
  var state = holding([("c", [stage(1000, cold)])])
  for hour in [9h, 10h, 11h] {
    state.report("A", 5, hour)
    state.run(30, hour + 10m, hour + 50m)
  }

  expect state.listed(11h + 50m) == [("c", :needs_not_met)]
}

test "a tray that's earning nothing stays listed when the clock is set back" {
  var state = holding([("c", [stage(1000, between(4, 6))])])
  state.run(6.5, 9h, 12h)
  state.report("A", 6.5, 10h)
  expect state.listed(10h) == [("c", :needs_not_met)]
}

test "a tray that's earning nothing keeps its reason, though its cabinet's trays have diverged" {
  var state = holding([
    ("narrow", [stage(1000, between(4, 6))]),
    ("quick", [stage(1, cold), stage(1000, between(18, 22))]),
  ])

  state.run(6.5, 9h, 12h)
  state.add_cabinet("B", 12h)
  for _ in 0..2 { expect state.listed(12h) == [("narrow", :needs_not_met)] }
}
