import random
import ./climate { Level }
import ./room { Room }
import ./samples { any_climate, cold, one_of }

fn minute(n: Int) -> Moment { Moment.epoch() + n * 1m }

// Returns a dark cabinet that's set to 5 °C, after these reports of a minute and a temperature.
fn after(reports: [(Int, Level)]) -> Cabinet {
  program = Program { ..cold.middle(), light_percent: 0 }
  var cabinet = Cabinet { places: 1, limits: any_climate, key_hash: "", program }
  for (n, celsius) in reports {
    cabinet.observe(Report { at: minute(n), reading: samples.reading(celsius) })
  }

  cabinet
}

test "a cabinet is silent until it reports, and again after half an hour" {
  expect after([]).status(minute(0)) == :silent
  expect after([(0, 5)]).status(minute(30)) == :working
  expect after([(0, 5)]).status(minute(31)) == :silent
}

test "a report from before the clock was set back doesn't vouch for a cabinet" {
  expect after([(9_999, 5)]).status(minute(0)) == :silent
}

test "a cabinet has drifted after two unbroken hours more than 2 °C from its program" {
  expect after([(0, 7), (120, 3)]).status(minute(120)) == :working
  expect after([(0, 7.1), (119, 7.1)]).status(minute(119)) == :working
  expect after([(0, 7.1), (60, 5), (120, 7.1)]).status(minute(120)) == :working
  expect after([(0, 7.1), (120, 2.9)]).status(minute(120)) == :drifted
}

test "only a technician ends a drift, and the cabinet then has two hours again" {
  expect after([(0, 9), (120, 9), (130, 5)]).status(minute(130)) == :drifted

  var cabinet = after([(0, 9), (120, 9)])
  cabinet.return_to_service()
  cabinet.observe(Report { at: minute(130), reading: samples.reading(9) })
  expect cabinet.status(minute(130)) == :working
}

test "a cabinet that's away from its program for under half of the time keeps working" {
  reports = List.filled_by<(Int, Level)>(289, i => (i * 10, if i % 11 < 5 { 15 } else { 5 }))
  expect after(reports).status(minute(48 * 60)) == :working
}

// ## A plain model, which keeps every report since the last outage and searches them for each answer

// `gap` is the minutes since the report before, by a clock that may have been set back.
data Heard { minute: Int, gap: Int, is_away: Bool }

// The most by which time away has outweighed time on the program, in any stretch that ends now.
fn bad_minutes(log: [Heard]) -> Int {
  var sum = 0, most = 0
  for _, heard in reverse log {
    if 0 <= heard.gap <= 15 {
      sum += if heard.is_away { heard.gap } else { -heard.gap }
    }

    most = max(most, sum)
  }

  most
}

// The reports since the last one that followed the program.
fn unbroken(log: [Heard]) -> [Heard] {
  log[(log.find_last_where(heard => not heard.is_away) else -1) + 1..]
}

fn minutes_away(log: [Heard]) -> Int {
  last = log.last() else return 0
  last.minute - (unbroken(log).map(heard => heard.minute).min() else last.minute)
}

// Setting the clock back may shorten a run of reports, but can't undo an hour that it has reached.
fn was_away_an_hour(log: [Heard]) -> Bool {
  run = unbroken(log)
  any last in 0..run.size { minutes_away(run[..last + 1]) >= 60 }
}

test "a cabinet is out of service, or takes no trays, just when a log of its reports says so" (
  seed: u64,
) {
  var rng = random.new(seed), cabinet = after([(0, 5)]), now = 0
  var log = List<Heard>(), outage: Status? = none
  share_away = one_of(edit rng, [0.5, 0.7, 0.85])
  for _ in 0..400 {
    gap = if rng.chance(0.9) {
      one_of(edit rng, [5, 10, 15])
    } else {
      one_of(edit rng, [0, 16, 60, -3, -90])
    }

    now += gap
    is_away = rng.chance(share_away)
    celsius: Level = if is_away { 7.1 } else { 7 }
    cabinet.observe(Report { at: minute(now), reading: samples.reading(celsius) })
    log.push(Heard { minute: now, gap, is_away })
    if bad_minutes(log) >= 240 or minutes_away(log) >= 120 { outage = outage else :drifted }

    match rng.below(200) {
      0 => {
        cabinet.withdraw()
        outage = outage else :withdrawn
      }
      1 => {
        cabinet.report_fault("")
        outage = :failed
      }
      2..=20 => {
        cabinet.return_to_service()
        if outage is not none { log.clear() }
        outage = none
      }
      else => {}
    }

    expect cabinet.status(minute(now)) == (outage else :working)
    takes_trays = Room(cabinet, [], minute(now)).refusal(cold) is none
    expect takes_trays == (outage is none and not was_away_an_hour(log))
  }
}
