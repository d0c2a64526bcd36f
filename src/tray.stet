// A tray of seeds, and how far it has come through its stages.
part recording

import json { Json }
import server/store
import ./climate { Program, Ranges }
import ./description { Description }
import ./lapse { Lapse }
import ./reading { Phase, Reading, Report, longest_gap }
import ./record { Closed, Extremes, Interruption, OpenRecord, Overstay, Spell }

// Each is long enough for a door to be opened, or for a cabinet to reach a new temperature.
const time_to_stall = 2h
const time_to_hold_back = 2h

pub type Hours = Int where 1 <= it <= 100_000

pub data Stage is Json { name: Description, hours: Hours, needs: Ranges }
pub type Stages = List<Stage> where 1 <= it.size <= 50, "must have 1 to 50 stages"

pub fn Stage.duration(self) -> Duration { @hours * 1h }

pub data Tray {
  sample: Description,
  stages: Stages,
  stage: Size = 0,
  earned: Duration = 0s,   // toward the current stage
  cabinet: Text? = none,   // Where it is, unless it's on the bench.
  met_at: Moment? = none,  // When its cabinet last reported, if that met the current stage's needs.
  // Reports that earned it nothing, under a program that suits it. After two hours it has stalled.
  stalling: Lapse? = none,
  // The cabinets where it has stalled in the current stage, with the latest last.
  stalled_in: List<Text> = [],
  // Reports that missed its needs while it needed day, or night. A run of two hours is kept until
  // those needs are met, and holds the tray back.
  missed_day: Lapse? = none,
  missed_night: Lapse? = none,
  record: OpenRecord = OpenRecord {},
}
  where stage < stages.size and 0s <= earned <= stages[stage].duration(),
    earned < stages[stage].duration() or stage == stages.size - 1

// This field is stored under the name that it first had.
pub Tray is store.Row { stalling as "unmet" }

// A finished tray keeps its last stage's needs until it's taken out.
pub fn Tray.needs(self) -> Ranges { @stages[@stage].needs }

pub fn Tray.is_finished(self) -> Bool {
  @stage == @stages.size - 1 and @earned == @stages[@stage].duration()
}

// What one cabinet reported says nothing about the next, or about the way there.
fn Tray.move_to(edit self, cabinet: Text?) {
  claim self == Tray {
    ..old self,
    cabinet,
    met_at: none,
    stalling: none,
    missed_day: none,
    missed_night: none,
  }

  @cabinet = cabinet
  @met_at = none
  @stalling = none
  @missed_day = none
  @missed_night = none
}

fn Tray.is_suited_by(self, running: Program?) -> Bool {
  running is some(program) and @needs().allow(program)
}

fn Tray.is_stalled(self) -> Bool { lapse.length(@stalling) >= time_to_stall }

fn holds_back(missed: Lapse?) -> Bool { lapse.length(missed) >= time_to_hold_back }

// Nights are no use to a tray without its days, nor days without its nights.
fn Tray.is_held_back(self) -> Bool { holds_back(@missed_day) or holds_back(@missed_night) }

// The time for which a report, together with the one before it, shows that the needs were met.
spec fn Tray.time_shown_by(self, report: Report, running: Program?) -> Duration {
  if not @accepts(running) or @has_missed(:day) or @has_missed(:night) { return 0s }
  previous = @met_at else return 0s
  gap = report.at - previous
  if report.meets(@stages[@stage].needs) and 0s < gap <= 15m { gap } else { 0s }
}

// Counts a report from the tray's cabinet. `running` is the program that it had been sent by then.
fn Tray.observe(edit self, report: Report, running: Program?) {
  spec total = (old self).earned + (old self).time_shown_by(report, running)
  spec wanted = (old @stages)[old @stage].hours * 1h
  claim if total < wanted {
    @stage == old @stage and @earned == total
  } else if old @stage + 1 < @stages.size {
    @stage == old @stage + 1 and @earned == 0s
  } else {
    @stage == old @stage and @earned == wanted
  }

  claim @met_at == if report.meets(@stages[@stage].needs) { some(report.at) } else { none }
  claim @stages == old @stages and @cabinet == old @cabinet
  claim @counts_misses(old self, :day, report, running)
  claim @counts_misses(old self, :night, report, running)
  claim @counts_stalling(old self, report, running)

  may_earn = @is_suited_by(running) and not @is_held_back() and report.meets(@needs())
  gap = report.at - (@met_at else report.at)
  if may_earn and 0s < gap <= longest_gap {
    @earn(gap)
    @stalling = none
  } else {
    @watch_for_stall(report, running)
  }

  @met_at = if report.meets(@needs()) { report.at } else { none }
  @missed_day = @missed_after(@missed_day, :day, report, running)
  @missed_night = @missed_after(@missed_night, :night, report, running)
}

// Returns what a report makes of a run of missed days, or of missed nights.
fn Tray.missed_after(self, run: Lapse?, phase: Phase, report: Report, running: Program?) -> Lapse? {
  if report.meets_as(phase, @needs()) { return none }
  if holds_back(run) { return run }
  if report.needed_phase(@needs()) != phase or not @is_suited_by(running) { return none }

  // A silence doesn't join the end of one day or night to the start of the next.
  is_same_day = run is some(earlier) and report.at - earlier.since <= report.since_dawn()
  lapse.extended(if is_same_day { run } else { none }, report.at)
}

// What's left over when a stage ends is dropped, since it was spent in that stage's conditions.
fn Tray.earn(edit self, time: Duration) {
  require time > 0s

  wanted = @stages[@stage].duration()
  if @earned + time >= wanted and @stage + 1 < @stages.size {
    self = Tray { ..self, stage: @stage + 1, earned: 0s, stalled_in: [] }
  } else {
    @earned = min(@earned + time, wanted)
  }
}

// Counts a report that earned nothing. A cabinet can pass for sound, and still miss a narrow range
// or report too seldom.
fn Tray.watch_for_stall(edit self, report: Report, running: Program?) {
  // Once it has stalled it stays so, even if the clock is set back.
  if @is_stalled() { return }

  @stalling = if @is_suited_by(running) { lapse.extended(@stalling, report.at) } else { none }
  if @is_stalled() and @cabinet is some(name) {
    @stalled_in = @stalled_in.filter(other => other != name) + [name]
  }
}

// What it takes to find a tray a cabinet.
pub data Summary {
  label: Text,
  needs: Ranges,
  is_finished: Bool,
  is_stalled: Bool = false,
  stalled_in: List<Text> = [],
}

// Claims use these, and the code doesn't.
pub spec fn Tray.accepts(self, running: Program?) -> Bool {
  running is some(program) and climate.is_within(program, @stages[@stage].needs)
}

pub spec fn Tray.missed(self, phase: Phase) -> Lapse? {
  if phase == :day { @missed_day } else { @missed_night }
}

pub spec fn Tray.has_missed(self, phase: Phase) -> Bool {
  @missed(phase) is some(run) and run.until - run.since >= 2h
}

// A tray that's held back stays so until those needs are met. Any other counts its misses from the
// first of an unbroken run on that day.
pub spec fn Tray.counts_misses(
  self,
  was: Tray,
  phase: Phase,
  report: Report,
  running: Program?,
) -> Bool {
  needs = @stages[@stage].needs
  if was.has_missed(phase) {
    return @has_missed(phase) == not report.meets_as(phase, needs)
  }

  is_miss = @accepts(running) and report.needed_phase(needs) == phase and not report.meets(needs)
  run = @missed(phase) else return not is_miss
  first = was.missed(phase)?.since else report.at
  is_miss
    and run.until == report.at
    and run.since == if 0s <= report.at - first <= report.since_dawn() { first } else { report.at }
}

// A tray that has stalled stays so until it earns. Any other counts from the first report that
// earned it nothing, under a program that suits it.
pub spec fn Tray.counts_stalling(self, was: Tray, report: Report, running: Program?) -> Bool {
  if was.is_done() { return true }
  if @stage != was.stage or @earned != was.earned { return @stalling is none }
  if was.has_stalled() { return @has_stalled() }

  run = @stalling else return not @accepts(running)
  @accepts(running)
    and run.until == report.at
    and run.since == min(was.stalling?.since else report.at, report.at)
}

pub spec fn Tray.is_done(self) -> Bool {
  @stage + 1 == @stages.size and @earned >= @stages[@stage].hours * 1h
}

pub spec fn Tray.has_stalled(self) -> Bool {
  @stalling is some(run) and run.until - run.since >= 2h
}

pub spec fn Summary.describes(self, label: Str, tray: Tray) -> Bool {
  @label == label
    and @needs == tray.stages[tray.stage].needs
    and @is_finished == tray.is_done()
    and @is_stalled == tray.has_stalled()
}

pub fn Tray.summary(self, label: Str) -> Summary {
  claim result.describes(label, self)

  Summary {
    label,
    needs: @needs(),
    is_finished: @is_finished(),
    is_stalled: @is_stalled(),
    stalled_in: @stalled_in,
  }
}
