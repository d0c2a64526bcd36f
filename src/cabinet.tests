import ./climate { Level }
import ./samples { any_climate, cold }

fn minute(n: Int) -> Moment { Moment.epoch() + n * 1m }

// Returns a dark cabinet that's set to 5 °C, after these reports of a minute and a temperature.
fn after(reports: [(Int, Level)]) -> Cabinet {
  program = Program { ..cold.middle(), light_percent: 0 }
  var cabinet = Cabinet { places: 1, limits: any_climate, key_hash: "", program }
  for (n, celsius) in reports {
    cabinet.observe(Report { at: minute(n), reading: samples.reading(celsius) })
  }

  cabinet
}

test "a cabinet is silent until it reports, and again after half an hour" {
  expect after([]).status(minute(0)) == :silent
  expect after([(0, 5)]).status(minute(30)) == :working
  expect after([(0, 5)]).status(minute(31)) == :silent
}

test "a report from before the clock was set back doesn't vouch for a cabinet" {
  expect after([(9_999, 5)]).status(minute(0)) == :silent
}

test "a cabinet has drifted after two unbroken hours more than 2 °C from its program" {
  expect after([(0, 7), (120, 3)]).status(minute(120)) == :working
  expect after([(0, 7.1), (119, 7.1)]).status(minute(119)) == :working
  expect after([(0, 7.1), (60, 5), (120, 7.1)]).status(minute(120)) == :working
  expect after([(0, 7.1), (120, 2.9)]).status(minute(120)) == :drifted
}

test "only a technician ends a drift, and the cabinet then has two hours again" {
  expect after([(0, 9), (120, 9), (130, 5)]).status(minute(130)) == :drifted

  var cabinet = after([(0, 9), (120, 9)])
  cabinet.return_to_service()
  cabinet.observe(Report { at: minute(130), reading: samples.reading(9) })
  expect cabinet.status(minute(130)) == :working
}

test "a cabinet that's away from its program for under half of the time keeps working" {
  reports = List.filled_by<(Int, Level)>(289, i => (i * 10, if i % 11 < 5 { 15 } else { 5 }))
  expect after(reports).status(minute(48 * 60)) == :working
}
