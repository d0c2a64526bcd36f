// How a tray's moves and reports go into its record.
part of tray

// Moves the tray to another cabinet, or to the bench.
pub fn Tray.record_move(edit self, cabinet: Text?, now: Moment) -> Closed {
  claim if (old self).is_recorded_by(now) { @is_recorded_by(now) and adds_up(result.spell, now) }

  @move_to(cabinet)
  @record.heard_at = none
  @record.overstay = none
  Closed { spell: @next_spell(now) }
}

// Counts a report from the tray's cabinet. `running` is the program that it had been sent by then.
pub fn Tray.record_report(edit self, report: Report, running: Program?) -> Closed {
  claim continues_record(old self, self, result.spell)
  claim @record.closed_spells == old @record.closed_spells + Int(result.spell is not none)
  claim if (old self).is_recorded_by(report.at) {
    @is_recorded_by(report.at) and adds_up(result.spell, report.at)
  }

  // No heat is hidden: this reading is kept along with those before it, even if it has finished.
  claim every reading: Reading {
    if reading == report.reading or spans((old self).open_readings(), reading) {
      spans(if result.spell is some(closed) { closed.readings } else { @open_readings() }, reading)
    }
  }

  claim if (old self).is_done() and (old self).has_waited_by(report.at) {
    @has_waited_by(report.at)
  }

  (stage, earned_before, was_finished) = (@stage, @earned, @is_finished())
  @observe(report, running)
  if was_finished {
    @add_to_overstay(report)
    return Closed {}
  }

  earned = (if @stage == stage { @earned } else { @stages[stage].duration() }) - earned_before
  @add_to_spell(report, stage, earned)
  if earned == 0s {
    if edit @record.pending_interruption is some(pending) {
      pending.readings = record.widened(pending.readings, report.reading)
    }

    return Closed {}
  }

  interruption = @end_interruption(report.at)
  if @stage != stage or @is_finished() {
    return Closed { spell: @next_spell(report.at), interruption }
  }

  @record.pending_interruption = Interruption { stage, from: report.at }
  Closed { interruption }
}

// Returns the time that a report accounts for, given the one before it.
fn time_reported(previous: Moment?, report: Report) -> Duration {
  gap = report.at - (previous else report.at)
  if 0s < gap <= longest_gap { gap } else { 0s }
}

fn Tray.add_to_overstay(edit self, report: Report) {
  earlier = @record.overstay
  previous = earlier?.heard_at else @record.heard_at
  @record.overstay = Overstay {
    from: earlier?.from else previous else report.at,
    heard_at: report.at,
    lost: (earlier?.lost else 0s) + time_reported(previous, report),
    readings: record.widened(earlier?.readings, report.reading),
  }
}

// `earned` is what the report earned toward `stage`, which it may have ended.
fn Tray.add_to_spell(edit self, report: Report, stage: Size, earned: Duration) {
  reported = time_reported(@record.heard_at, report)
  @record.heard_at = report.at
  readings = record.widened(@record.spell?.readings, report.reading)
  @record.spell = match @record.spell {
    some(open) => Spell {
      ..open,
      earned: open.earned + earned,
      lost: open.lost + reported - earned,
      readings,
    }
    // The tray is older than records, and what it has just earned is from before this one starts.
    none => Spell { stage, cabinet: @cabinet, from: report.at, readings }
  }
}

// Returns the interruption that an earning report ends, if it was long enough to keep.
fn Tray.end_interruption(edit self, now: Moment) -> Interruption? {
  closed = @record.open_interruption(now).map(open => Interruption { ..open, until: now })
  if closed is not none { @record.closed_interruptions += 1 }
  @record.pending_interruption = none
  closed
}

// Closes the open spell and returns it. The next opens at that instant, unless the tray has
// finished.
fn Tray.next_spell(edit self, now: Moment) -> Spell? {
  closed = @record.spell.map(open => Spell { ..open, until: open.end(now) })
  if closed is not none { @record.closed_spells += 1 }
  next = Spell { stage: @stage, cabinet: @cabinet, from: closed?.until else now }
  @record.spell = if @is_finished() { none } else { next }
  closed
}

// Starts the record again at `from`, for a finished tray that has been given more hours. `heard_at`
// is the latest report from its cabinet, which it hasn't left.
pub fn Tray.resume_record(edit self, from: Moment, heard_at: Moment?) {
  spec waited = old @record.overstay?.lost else 0s
  claim if heard_at is some(latest) and waited <= latest - from and not @is_done() {
    if @met_at is none or @met_at == latest { @is_recorded_by(latest) }
  }

  overstay = @record.overstay.take()
  (lost, readings) = (overstay?.lost else 0s, overstay?.readings)
  @record.spell = Spell { stage: @stage, cabinet: @cabinet, from, lost, readings }

  // The last report that the record heard is the one that finished the tray, so it earned.
  @record.pending_interruption =
    @record.heard_at.map(earned_at => Interruption { stage: @stage, from: earned_at, readings })
  @record.heard_at = heard_at
}

// Whether the tray has earned time that these spells, which are all of its own, lack.
pub fn Tray.has_unrecorded_time(self, spells: [Spell]) -> Bool {
  @stages[..@stage].sum(stage => stage.duration()) + @earned > spells.sum(spell => spell.earned)
}

// ## What a change may do to a record. `State.rules` asks, so this mustn't share the code above.

// `closed` is the spell that the change has saved as the tray's next closed one, if any.
pub fn continues_record(was: Tray, tray: Tray, closed: Spell?) -> Bool {
  is_moved = tray.cabinet != was.cabinet
  open = was.record.spell else return not is_moved or opens_spell(tray, tray.record.spell?.from)
  reached = if tray.stage == was.stage { tray.earned } else { was.stages[was.stage].hours * 1h }
  closes = is_moved or tray.stage != was.stage or tray.is_finished() != was.is_finished()
  spell = (if closes { closed } else { tray.record.spell }) else return false
  (spell.stage, spell.cabinet, spell.from) == (open.stage, open.cabinet, open.from)
    and spell.earned == open.earned + (reached - was.earned)
    and tray.record.closed_spells == was.record.closed_spells + Int(closes)
    and if closes {
      spell.until is not none and opens_spell(tray, spell.until)
    } else {
      spell.until == open.until
    }
}

// Whether a tray that had finished is still in a cabinet, with a new spell that follows `last` and
// holds the reports since. If it has neither, its record has yet to start.
pub fn resumes_record(was: Tray, tray: Tray, last: Spell?) -> Bool {
  overstay = was.record.overstay
  if last is none and overstay is none { return true }
  from = (if last is some(closed) { closed.until } else { overstay?.from }) else return false
  tray.cabinet is not none
    and tray.record.spell == Spell {
      stage: tray.stage,
      cabinet: tray.cabinet,
      from,
      lost: overstay?.lost else 0s,
      readings: overstay?.readings,
    }
}

// Whether a tray has a new spell that starts at `from`, or has finished and has none.
fn opens_spell(tray: Tray, from: Moment?) -> Bool {
  spell = tray.record.spell else return tray.is_finished()
  not tray.is_finished()
    and spell == Spell { stage: tray.stage, cabinet: tray.cabinet, from: from else return false }
}

// ## Why no reading is hidden. None of this runs.

spec fn Tray.open_readings(self) -> Extremes? {
  if @is_done() { @record.overstay?.readings } else { @record.spell?.readings }
}

spec fn spans(readings: Extremes?, reading: Reading) -> Bool {
  Extremes { celsius, humidity_percent, light_percent } = readings else return false
  celsius.min <= reading.celsius <= celsius.max
    and humidity_percent.min <= reading.humidity_percent <= humidity_percent.max
    and light_percent.min <= reading.light_percent <= light_percent.max
}

// ## Why a spell's counts add up, unless the clock is set back. None of this runs.

spec fn adds_up(shown: Spell?, now: Moment) -> Bool {
  spell = shown else return true
  spell.earned + spell.lost + spell.unknown(now) == (spell.until else now) - spell.from
}

// The open spell has counted no time after its latest report, and that was no later than `now`.
// This is true of a tray that has no record yet, and each move and report keeps it true.
spec fn Tray.is_recorded_by(self, now: Moment) -> Bool {
  spell = @record.spell else return true
  latest = @record.heard_at else spell.from
  spell.until is none
    and spell.earned + spell.lost <= latest - spell.from
    and latest <= now
    and (@met_at is none or @met_at == @record.heard_at)
    and not @is_done()
}

// The same for a finished tray, so what it has lost will fit in its next spell.
spec fn Tray.has_waited_by(self, now: Moment) -> Bool {
  overstay = @record.overstay else return (@record.heard_at else now) <= now
  overstay.from == (@record.heard_at else overstay.from)
    and overstay.lost <= overstay.heard_at - overstay.from
    and overstay.heard_at <= now
}

pub proof fn open_spell_adds_up(tray: Tray, earlier: Moment, now: Moment) {
  require tray.is_recorded_by(earlier), earlier <= now
  claim tray.is_recorded_by(now) and adds_up(tray.record.spell, now)
}
