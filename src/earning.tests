// What a tray earns over days of reports, and whether it's listed. The reports go straight to the
// State, so their times are exact.
import ./planner { Reason }
import ./samples { alternating, between, cold, stage }
import ./state { State }
import ./timeline { add_cabinet, at, holding, report, run }

fn State.seconds(self, label: Str) -> Int { @tray(label).earned.seconds() }

// Returns the trays that a plan says have to move, and why.
fn State.listed(edit self, now: Moment) -> List<(Text, Reason)> {
  plan = @replan(now)
  (plan.moves + plan.stranded).map(move => (move.tray, move.reason))
}

test "a tray earns nothing under a program that doesn't suit it, even on its cold nights" {
  var state = holding(
    [("c", [stage(1000, cold)]), ("t", [stage(1, cold), stage(48, alternating)])],
    since: at(4, 55),
  )
  end = at(5, 0) + 5 * 24h
  run(edit state, "A", 5, at(5, 0), end)
  expect state.tray("t").stage == 1 and state.seconds("t") == 0
  expect state.seconds("c") == 432_000
  expect state.listed(end) == [("t", :no_shared_program)] and state.reservations.size() == 0
}

test "a tray whose day was missed earns nothing until it has a day" {
  var state = holding([("t", [stage(1000, alternating)])], since: at(5, 55))
  run(edit state, "A", 5, at(6, 0), at(29, 50))
  expect state.seconds("t") == 0
  report(edit state, "A", 20, at(30, 0))
  expect state.seconds("t") == 0
  report(edit state, "A", 20, at(30, 10))
  expect state.seconds("t") == 600
}

test "a day that's missed for under two hours holds nothing back" {
  (last_miss, night_seconds) = each((at(13, 40), 600), (at(13, 50), 0))
  var state = holding([("t", [stage(1000, alternating)])])
  report(edit state, "A", 20, at(11, 40))
  run(edit state, "A", 5, at(11, 50), last_miss)
  run(edit state, "A", 5, at(14, 0), at(14, 10))
  expect state.seconds("t") == night_seconds
}

test "a silence doesn't join the end of one day to the start of the next" {
  var state = holding([("t", [stage(1000, alternating)])])
  run(edit state, "A", 5, at(12, 50), at(13, 50))
  report(edit state, "A", 5, at(30, 0))
  run(edit state, "A", 5, at(42, 0), at(42, 10))
  expect state.seconds("t") == 600
}

test "a tray whose night was missed earns nothing by day, and is listed, until it's moved" {
  var state = holding([("t", [stage(1000, alternating)])], since: at(5, 55))
  run(edit state, "A", 20, at(6, 0), at(15, 50))
  run(edit state, "A", 6.5, at(16, 0), at(29, 50))
  run(edit state, "A", 20, at(30, 0), at(33, 0))
  expect state.cabinet("A").status(at(33, 0)) == :working and state.seconds("t") == 35_400
  expect state.listed(at(33, 0)) == [("t", :needs_not_met)]

  add_cabinet(edit state, "B", at(33, 0))
  state.put_in("t", "B", at(33, 0))
  for now in [at(33, 10), at(33, 20)] { report(edit state, "B", 20, now) }
  expect state.seconds("t") == 36_000 and state.listed(at(33, 20)).is_empty()
}

// ## Trays that are earning nothing

test "a tray is listed if its cabinet reports too seldom, until it earns again" {
  var state = holding([("c", [stage(1000, cold)])])
  run(edit state, "A", 5, at(9, 30), at(9, 40))
  for step in 0..6 { report(edit state, "A", 5, at(10, 0) + step * 20m) }
  expect state.listed(at(11, 40)).is_empty()
  report(edit state, "A", 5, at(12, 0))
  expect state.listed(at(12, 0)) == [("c", :needs_not_met)] and state.seconds("c") == 600
  report(edit state, "A", 5, at(12, 5))
  expect state.listed(at(12, 5)).is_empty() and state.seconds("c") == 900
}

test "a tray is listed if its cabinet is good only once an hour" {
  var state = holding([("c", [stage(1000, cold)])])
  for hour in [at(9, 0), at(10, 0), at(11, 0)] {
    report(edit state, "A", 5, hour)
    run(edit state, "A", 30, hour + 10m, hour + 50m)
  }

  expect state.listed(at(11, 50)) == [("c", :needs_not_met)]
}

test "a tray that's earning nothing stays listed when the clock is set back" {
  var state = holding([("c", [stage(1000, between(4, 6))])])
  run(edit state, "A", 6.5, at(9, 0), at(12, 0))
  report(edit state, "A", 6.5, at(10, 0))
  expect state.listed(at(10, 0)) == [("c", :needs_not_met)]
}

test "a tray that's earning nothing keeps its reason, though its cabinet's trays have diverged" {
  var state = holding([
    ("narrow", [stage(1000, between(4, 6))]),
    ("quick", [stage(1, cold), stage(1000, between(18, 22))]),
  ])

  run(edit state, "A", 6.5, at(9, 0), at(12, 0))
  add_cabinet(edit state, "B", at(12, 0))
  for _ in 0..2 {
    expect state.listed(at(12, 0)) == [("narrow", :needs_not_met)]
  }
}
