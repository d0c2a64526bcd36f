// A plain model of a tray's record, written from NOTES.md. It logs every move and report, and works
// out the whole record again for each answer. What a report earns is read from the tray's progress,
// which diary.tests checks.
import error
import random { Rng }
import ./cabinet { Cabinet }
import ./climate { Level, Range }
import ./reading { Reading, Report }
import ./record { Extremes, Interruption }
import ./record_routes { RecordView, SpellView }
import ./samples { any_climate, between, cold, one_of, stage }
import ./state { State }
import ./tray { Hours, Tray }

// A report has a reading, and a move has none. `stage` is the one that the tray was in until then,
// and `cabinet` is where it was afterward.
data Event {
  at: Moment,
  stage: Int,
  cabinet: Text?,
  reading: Reading? = none,
  earned: Duration = 0s,
  ends_stage: Bool = false,
  is_resumed: Bool = false,  // This report finished a tray that was then given more hours.
}

fn Event.closes_spell(self) -> Bool { @reading is none or @ends_stage or @is_resumed }

fn span(levels: [Level]) -> Range {
  sorted = levels.sorted()
  Range { min: sorted[0], max: sorted[sorted.size - 1] }
}

fn extremes(events: [Event]) -> Extremes? {
  readings = events.filter_map(event => event.reading)
  if readings.is_empty() { return none }
  Extremes {
    celsius: span(readings.map(reading => reading.celsius)),
    humidity_percent: span(readings.map(reading => reading.humidity_percent)),
    light_percent: span(readings.map(reading => reading.light_percent)),
  }
}

fn spells(log: [Event], stage_count: Int, now: Moment) -> List<SpellView> {
  var found = List<SpellView>(), first = 0
  if log.is_empty() { return found }

  var stage = log[0].stage, from = log[0].at

  // A move that starts the record closes nothing, but a report may.
  var next = if log[0].reading is none { 1 } else { 0 }
  while stage < stage_count {
    closer = log[next..].find_where(event => event.closes_spell())
    end = closer.map(offset => next + offset + 1) else log.size
    var earned = 0s, reported = 0s
    for i in first + 1..end {
      earned += log[i].earned
      gap = log[i].at - log[i - 1].at
      are_reports = log[i].reading is not none and log[i - 1].reading is not none
      if are_reports and 0s <= gap <= 15m { reported += gap }
    }

    until = closer.map(_ => max(log[end - 1].at, from))
    found.push(SpellView {
      stage,
      cabinet: log[first].cabinet,
      from,
      until,
      earned_seconds: earned.seconds(),
      lost_seconds: (reported - earned).seconds(),
      unknown_seconds: max(((until else now) - from - reported).seconds(), 0),
      readings: extremes(log[next..end]),
    })

    from = until else break
    stage += Int(log[end - 1].ends_stage)
    first = end - 1
    next = end
  }

  found
}

fn interruptions(log: [Event], now: Moment) -> List<Interruption> {
  var found = List<Interruption>()
  for i, event in log {
    if event.earned == 0s or event.ends_stage { continue }
    later = log[i + 1..]
    next = later.find_where(other => other.earned > 0s)
    until = next.map(at => later[at].at)
    if (until else now) - event.at < 2h { continue }
    readings = extremes(later[..next else later.size])
    found.push(Interruption { stage: event.stage, from: event.at, until, readings })
  }

  found
}

// Cabinets A and B, and the tray t. Its neighbor t2 stays in A, and has a record of its own.
type Bank {
  rng: Rng,
  state: State = State {},
  now: Moment = Moment.epoch(),
  log: List<Event> = [],
  since_finish: List<Event> = [],  // These join the log if t is given more hours where it is.
}

fn progress(tray: Tray) -> Duration {
  tray.stages[..tray.stage].sum(stage => stage.hours * 1h) + tray.earned
}

fn Bank.report(edit self, name: Str, celsius: Level) {
  was = @state.tray("t")
  reading = Reading {
    celsius,
    humidity_percent: one_of<Level>(edit @rng, [40, 50, 50, 60]),
    light_percent: if @rng.chance(0.03) { 5 } else { 0 },
  }

  _ = @state.take_report(name, Report { at: @now, reading })
  @state.edit_cabinet(name, cabinet => cabinet.return_to_service())
  if was.cabinet != name { return }
  if was.is_finished() {
    return @since_finish.push(Event { at: @now, stage: was.stage, cabinet: name, reading })
  }

  tray = @state.tray("t")
  @log.push(Event {
    at: @now,
    stage: was.stage,
    cabinet: name,
    reading,
    earned: progress(tray) - progress(was),
    ends_stage: tray.stage != was.stage or tray.is_finished(),
  })
}

fn Bank.move(edit self, cabinet: Text?) {
  was = @state.tray("t")
  match cabinet {
    some(name) => @state.put_in("t", name, @now) catch _ { return }
    none => @state.take_out("t", @now)
  }

  if cabinet == was.cabinet { return }
  @since_finish.clear()
  if not was.is_finished() { @log.push(Event { at: @now, stage: was.stage, cabinet }) }
}

fn Bank.set_hours(edit self, number: Size, hours: Hours) {
  (was, neighbor) = (@state.tray("t"), @state.tray("t2"))
  is_earned = number < was.stage or (number == was.stage and hours * 1h <= was.earned)
  would_leave_gap = was.is_finished() and was.cabinet is none and not @log.is_empty()
  if hours != was.stages[number].hours and (is_earned or would_leave_gap) {
    expect @state.set_hours_and_resume("t", number, hours) fails error.Error { status: 409, .. }
    expect @state.tray("t") == was
    return
  }

  @state.set_hours_and_resume("t", number, hours)
  tray = @state.tray("t")
  var wanted = copy was.stages
  wanted[number].hours = hours
  expect tray.stages == wanted and @state.tray("t2") == neighbor
  expect (tray.cabinet, tray.stage, tray.earned) == (was.cabinet, was.stage, was.earned)
  if was.is_finished() and not tray.is_finished() {
    if @log.pop() is some(last) {
      @log.push(Event { ..last, ends_stage: false, is_resumed: true })
    }

    @log.append(replace(edit @since_finish, []))
  }
}

fn Bank.new(seed: u64) -> Bank {
  var bank = Bank { rng: random.new(seed) }
  stages = [stage(1, cold), stage(2, between(4, 22)), stage(one_of(edit bank.rng, [1, 1000]), cold)]
  bank.state.trays.insert("t", Tray { sample: "", stages })
  bank.state.trays.insert("t2", Tray { sample: "", stages: [stage(1000, cold)] })
  for name in ["A", "B"] {
    bank.state.cabinets.insert(name, Cabinet { places: 2, limits: any_climate, key_hash: name })
    bank.report(name, 20)
  }

  bank.state.put_in("t2", "A", bank.now)
  bank
}

fn Bank.step(edit self, may_set_clock_back: Bool) {
  @now += match @rng.below(25) {
    0 => one_of(edit @rng, [15m + 1us, 110m, 2h, 3h])
    1 if may_set_clock_back => 0s - one_of(edit @rng, [1us, 10m, 3h])
    2..=5 => one_of(edit @rng, [0s, 700ms, 5m, 15m])
    else => 10m
  }

  if @rng.chance(0.1) {
    number = one_of<Size>(edit @rng, [0, 1, 2, 2])
    @set_hours(number, one_of<Hours>(edit @rng, [1, 1, 2, 3]))
  }

  if @rng.chance(0.12) {
    return @move(one_of<Text?>(edit @rng, ["A", "A", "B", none]))
  }

  for name in ["A", "B"] {
    @report(name, one_of<Level>(edit @rng, [3, 5, 5, 5, 5, 7, 20, 30]))
  }
}

// Leaves t as a release that kept no records would have.
fn Bank.forget_record(edit self) {
  tray = Tray { ..@state.tray("t"), record: record.OpenRecord {} }
  @state.trays.put("t", tray)
  _ = @state.spells.remove_range(:under("t"))
  _ = @state.interruptions.remove_range(:under("t"))
  @log.clear()
  @since_finish.clear()
}

test "a record is what a log of its tray's moves and reports shows" (
  seed: u64,
  may_set_clock_back: Bool,
  is_older_than_records: Bool,
) {
  var bank = Bank(seed)
  if is_older_than_records {
    for _ in 0..bank.rng.below(40) { bank.step(may_set_clock_back) }
    bank.forget_record()
  }

  unrecorded = progress(bank.state.tray("t"))
  for _ in 0..120 {
    bank.step(may_set_clock_back)
    now = bank.now + one_of(edit bank.rng, [0s, 1m, 2h])
    expected = RecordView {
      is_partial: unrecorded > 0s or (bank.log.first()?.earned else 0s) > 0s,
      spells: spells(bank.log, 3, now),
      interruptions: interruptions(bank.log, now),
    }

    expect record_routes.view(bank.state, "t", now) == expected
    expect bank.state.tray("t").record.interruption_count(now) == expected.interruptions.size
  }
}

test "spells follow one another and hold what was earned, and what's closed never changes" (
  seed: u64,
  may_set_clock_back: Bool,
) {
  var bank = Bank(seed)
  for _ in 0..120 {
    before = record_routes.view(bank.state, "t", bank.now)
    bank.step(may_set_clock_back)
    after = record_routes.view(bank.state, "t", bank.now)
    for i, spell in before.spells { expect spell.until is none or after.spells[i] == spell }
    for i, each in before.interruptions {
      expect each.until is none or after.interruptions[i] == each
    }

    tray = bank.state.tray("t")
    exact = bank.state.spells_of("t", tray)
    for i, spell in exact {
      expect i == 0 or exact[i - 1].until == spell.from
      expect may_set_clock_back
        or spell.earned + spell.lost + spell.unknown(bank.now)
          == (spell.until else bank.now) - spell.from
    }

    for at, stage in tray.stages {
      due = if at < tray.stage {
        stage.duration()
      } else if at == tray.stage {
        tray.earned
      } else {
        0s
      }

      expect exact.filter(spell => spell.stage == at).sum(spell => spell.earned) == due
    }
  }
}
