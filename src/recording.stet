// How a tray's moves and reports go into its record.
part of tray

// Moves the tray to another cabinet, or to the bench.
pub fn Tray.record_move(edit self, cabinet: Text?, now: Moment) -> Closed {
  @move_to(cabinet)
  @record.heard_at = none
  Closed { spell: @next_spell(now) }
}

// Counts a report from the tray's cabinet. `running` is the program that it had been sent by then.
pub fn Tray.record_report(edit self, report: Report, running: Program?) -> Closed {
  (stage, earned_before, was_finished) = (@stage, @earned, @is_finished())
  @observe(report, running)
  if was_finished { return Closed {} }

  earned = (if @stage == stage { @earned } else { @stages[stage].duration() }) - earned_before
  @add_to_spell(report, stage, earned)
  if earned == 0s {
    if edit @record.pause is some(pause) {
      pause.readings = record.widened(pause.readings, report.reading)
    }

    return Closed {}
  }

  interruption = @end_pause(report.at)
  if @stage != stage or @is_finished() {
    return Closed { spell: @next_spell(report.at), interruption }
  }

  @record.pause = Pause { stage, from: report.at }
  Closed { interruption }
}

// `earned` is what the report earned toward `stage`, which it may have ended.
fn Tray.add_to_spell(edit self, report: Report, stage: Size, earned: Duration) {
  gap = report.at - (@record.heard_at else report.at)
  reported = if 0s < gap <= longest_gap { gap } else { 0s }
  @record.heard_at = report.at
  readings = record.widened(@record.spell?.readings, report.reading)
  @record.spell = match @record.spell {
    some(open) => Spell {
      ..open,
      earned: open.earned + earned,
      lost: open.lost + reported - earned,
      readings,
    }
    // The tray is older than records, and what it has just earned is from before this one starts.
    none => Spell { stage, cabinet: @cabinet, from: report.at, readings }
  }
}

// Returns the pause that an earning report ends, if it was long enough to be an interruption.
fn Tray.end_pause(edit self, now: Moment) -> Pause? {
  closed = @record.open_interruption(now).map(open => Pause { ..open, until: now })
  if closed is not none { @record.closed_interruptions += 1 }
  @record.pause = none
  closed
}

// Closes the open spell and returns it. The next opens at that instant, unless the tray has
// finished.
fn Tray.next_spell(edit self, now: Moment) -> Spell? {
  closed = @record.spell.map(open => Spell { ..open, until: open.end(now) })
  if closed is not none { @record.closed_spells += 1 }
  next = Spell { stage: @stage, cabinet: @cabinet, from: closed?.until else now }
  @record.spell = if @is_finished() { none } else { next }
  closed
}

// Whether the tray has earned time that these spells, which are all of its own, lack.
pub fn Tray.has_unrecorded_time(self, spells: [Spell]) -> Bool {
  @stages[..@stage].sum(stage => stage.duration()) + @earned > spells.sum(spell => spell.earned)
}
