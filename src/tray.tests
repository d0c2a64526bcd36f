import ./climate { Level }
import ./samples { between, cold, stage, warm }

const chill_then_warm = Tray { sample: "", stages: [stage(1, cold), stage(1, warm)] }

// Returns the tray after these reports, each of which is a minute and a temperature. Its cabinet's
// program always suits it.
fn after(start: Tray, reports: [(Int, Level)]) -> Tray {
  var tray = start
  for (minute, celsius) in reports {
    report = Report { at: Moment.epoch() + minute * 1m, reading: samples.reading(celsius) }
    tray.observe(report, tray.needs().middle())
  }

  tray
}

fn earned(reports: [(Int, Level)]) -> Duration { after(chill_then_warm, reports).earned }

test "the time between two good reports is earned" {
  expect earned([(0, 5)]) == 0s
  expect earned([(0, 3), (10, 7), (25, 5)]) == 25m
}

test "nothing is earned on either side of a bad report, and nothing is lost" {
  expect earned([(0, 5), (5, 5), (10, 7.1), (15, 5), (20, 5)]) == 10m
}

test "a long gap earns nothing" { expect earned([(0, 5), (16, 5), (17, 5)]) == 1m }

test "a repeated report, or a clock that jumps, earns nothing" {
  expect earned([(0, 5), (0, 5)]) == 0s
  expect earned([(60, 5), (50, 5), (55, 5)]) == 5m
  expect earned([(0, 5), (9_999_999, 5), (10, 5)]) == 0s
}

test "time isn't carried over to the next stage" {
  tray = after(Tray { ..chill_then_warm, earned: 55m }, [(0, 5), (15, 5), (20, 20)])
  expect tray.stage == 1 and tray.earned == 0s
}

test "a report that suits both stages ends one and begins the next" {
  start = Tray { sample: "", stages: [stage(1, cold), stage(1, between(0, 9))], earned: 50m }
  tray = after(start, [(0, 5), (10, 5), (20, 5)])
  expect tray.stage == 1 and tray.earned == 10m
}

test "a finished tray stays finished" {
  tray =
    after(Tray { ..chill_then_warm, stage: 1, earned: 55m }, [(0, 20), (10, 20), (20, 20), (30, 5)])
  expect tray.is_finished() and tray.earned == 1h
}

test "a tray earns nothing on its way to another cabinet" {
  var tray = after(chill_then_warm, [(0, 5)])
  tray.move_to("B")
  expect after(tray, [(5, 5)]).earned == 0s
}

test "a tray remembers each cabinet where it has stalled, until its stage ends" {
  var tray = chill_then_warm
  for (name, missed_for) in [("A", 2h), ("B", 2h), ("C", 119m), ("A", 2h)] {
    tray.move_to(copy name)
    for time in [0s, missed_for] {
      report = Report { at: Moment.epoch() + time, reading: samples.reading(8) }
      tray.observe(report, cold.middle())
    }
  }

  expect tray.stalled_in == ["B", "A"]
  expect after(Tray { ..tray, earned: 55m }, [(0, 5), (5, 5)]).stalled_in.is_empty()
}
