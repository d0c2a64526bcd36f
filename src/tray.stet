// A tray of seeds, and how far it has come through its stages.
import json { Json }
import ./climate { Program, Ranges }
import ./lapse { Lapse }
import ./reading { Report }

// Two reports that are further apart than this don't show what happened between them.
const longest_gap = 15m

pub type Description = Text where it.char_count() <= 200
pub type Hours = Int where 1 <= it <= 100_000

pub data Stage is Json { name: Description, hours: Hours, needs: Ranges }
pub type Stages = List<Stage> where 1 <= it.size <= 50, "must have 1 to 50 stages"

pub fn Stage.duration(self) -> Duration { @hours * 1h }

pub data Tray {
  sample: Description,
  stages: Stages,
  stage: Size = 0,
  earned: Duration = 0s,   // toward the current stage
  cabinet: Text? = none,   // Where it is, unless it's on the bench.
  met_at: Moment? = none,  // When its cabinet last reported, if that met the current stage's needs.
  unmet: Lapse? = none,    // Reports that missed its needs under a program that suits them.
  // The cabinets where it has stalled in the current stage, with the latest last.
  stalled_in: List<Text> = [],
}
  where stage < stages.size and 0s <= earned <= stages[stage].duration(),
    earned < stages[stage].duration() or stage == stages.size - 1

// A finished tray keeps its last stage's needs until it's taken out.
pub fn Tray.needs(self) -> Ranges { @stages[@stage].needs }

pub fn Tray.is_finished(self) -> Bool {
  @stage == @stages.size - 1 and @earned == @stages[@stage].duration()
}

// What one cabinet reported says nothing about the next, or about the way there.
pub fn Tray.move_to(edit self, cabinet: Text?) {
  claim self == Tray { ..old self, cabinet, met_at: none, unmet: none }

  @cabinet = cabinet
  @met_at = none
  @unmet = none
}

// The time for which a report, together with the one before it, shows that the needs were met.
spec fn Tray.time_shown_by(self, report: Report) -> Duration {
  previous = @met_at else return 0s
  gap = report.at - previous
  if report.meets(@stages[@stage].needs) and 0s < gap <= 15m { gap } else { 0s }
}

// Counts a report from the tray's cabinet.
pub fn Tray.observe(edit self, report: Report) {
  spec total = (old self).earned + (old self).time_shown_by(report)
  spec wanted = (old @stages)[old @stage].hours * 1h
  claim if total < wanted {
    @stage == old @stage and @earned == total
  } else if old @stage + 1 < @stages.size {
    @stage == old @stage + 1 and @earned == 0s
  } else {
    @stage == old @stage and @earned == wanted
  }

  claim @met_at == if report.meets(@stages[@stage].needs) { some(report.at) } else { none }
  claim @stages == old @stages and @cabinet == old @cabinet

  if @met_at is some(previous) and report.meets(@needs()) {
    gap = report.at - previous
    if 0s < gap <= longest_gap { @earn(gap) }
  }

  @met_at = if report.meets(@needs()) { report.at } else { none }
}

// What's left over when a stage ends is dropped, since it was spent in that stage's conditions.
fn Tray.earn(edit self, time: Duration) {
  require time > 0s

  wanted = @stages[@stage].duration()
  if @earned + time >= wanted and @stage + 1 < @stages.size {
    self = Tray { ..self, stage: @stage + 1, earned: 0s, stalled_in: [] }
  } else {
    @earned = min(@earned + time, wanted)
  }
}

// A cabinet can be close enough to its program to count as sound, and still miss a narrow range.
// `running` is the program that the cabinet had when it made this report.
pub fn Tray.watch_for_stall(edit self, report: Report, running: Program?) {
  is_let_down = running is some(program) and @needs().allow(program) and not report.meets(@needs())
  @unmet = if is_let_down { lapse.extended(@unmet, report.at) } else { none }
  if lapse.is_long(@unmet) and @cabinet is some(name) {
    @stalled_in = @stalled_in.filter(other => other != name) + [name]
  }
}

// What it takes to find a tray a cabinet.
pub data Summary {
  label: Text,
  needs: Ranges,
  is_finished: Bool,
  is_stalled: Bool = false,
  stalled_in: List<Text> = [],
}

// Claims use these three, and the code doesn't.
pub spec fn Tray.is_done(self) -> Bool {
  @stage + 1 == @stages.size and @earned >= @stages[@stage].hours * 1h
}

pub spec fn Tray.has_stalled(self) -> Bool { @unmet is some(run) and run.until - run.since >= 2h }

pub spec fn Summary.describes(self, label: Str, tray: Tray) -> Bool {
  @label == label
    and @needs == tray.stages[tray.stage].needs
    and @is_finished == tray.is_done()
    and @is_stalled == tray.has_stalled()
}

pub fn Tray.summary(self, label: Str) -> Summary {
  claim result.describes(label, self)

  Summary {
    label,
    needs: @needs(),
    is_finished: @is_finished(),
    is_stalled: lapse.is_long(@unmet),
    stalled_in: @stalled_in,
  }
}
