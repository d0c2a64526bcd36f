// What a cabinet's report changes: the cabinet, its trays and its program.
part of state

// Records a cabinet's report, and returns its next program.
pub fn State.take_report(edit self, name: Str, report: Report) -> Program? {
  claim every other: Text {
    if succeeds and (old self).fits(other) { @fits(other) }
  }

  spec running = (old @cabinets).row(name)?.program
  claim if succeeds {
    every label: Text {
      is_passed_on((old @trays).row(label), @trays.row(label), name, report, running)
    }
  }

  claim if succeeds {
    @keeps_closed(old self) and every label: Text { @continues_record_of(label, old self) }
  }

  claim if succeeds and result is some(program) {
    @would_suit(name, program) and @cabinets.row(name)?.program == program
  }

  // A cabinet is left with its old program only if no program at all would do.
  claim if succeeds and result is none {
    @cabinets.row(name)?.program == (old @cabinets).row(name)?.program
      and every program: Program { not @would_suit(name, program) }
  }

  var cabinet = @cabinet(name)
  cabinet.observe(report)
  @pass_to_trays(name, report, cabinet.program)

  // This comes second, since the report may have moved some trays on to their next stage.
  expected = @labels_expected_in(name).map(label => @tray(label).needs())
  program = climate.choose_program(cabinet.limits, @needs_in(name), expected)
  cabinet.program = program else cabinet.program
  @cabinets.put(name, cabinet)
  program
}

// The cabinet can run this program, and it's within the current ranges of every tray there.
spec fn State.would_suit(self, name: Str, program: Program) -> Bool {
  cabinet = @cabinets.row(name) else return false
  climate.is_within(program, cabinet.limits) and every label: Text {
    if @trays.row(label) is some(tray) and tray.cabinet == name {
      climate.is_within(program, tray.stages[tray.stage].needs)
    }
  }
}

// Has each tray in a cabinet count its report. `running` is the program that it had at the time.
fn State.pass_to_trays(edit self, name: Str, report: Report, running: Program?) {
  claim every other: Text { @held(other) == (old self).held(other) }
  claim every label: Text {
    is_passed_on((old @trays).row(label), @trays.row(label), name, report, running)
  }

  claim every label: Text { @continues_record_of(label, old self) }
  claim @keeps_closed(old self)

  held = @trays.all_with_key(it => it.cabinet, name).to_list()
  for done, (label, tray) in held {
    invariant every other: Text {
      if any i in 0..done { held[i].0 == other } {
        is_passed_on((old @trays).row(other), @trays.row(other), name, report, running)
      } else {
        identical(@trays.row(other), (old @trays).row(other))
      }
    }

    invariant every other: Text { @continues_record_of(other, old self) }

    prove @trays.row(label)?.cabinet == name
    var observed = tray
    closed = observed.record_report(report, running)
    @save_tray(label, observed, closed)
  }
}

spec fn State.continues_record_of(self, label: Str, before: State) -> Bool {
  was = before.trays.row(label) else return true
  tray = @trays.row(label) else return false
  continues_record(was, tray, @spells.row((label, was.record.closed_spells)))
}

spec fn State.keeps_closed(self, before: State) -> Bool {
  every key: (Text, Int) {
    (before.spells.row(key) is none or identical(@spells.row(key), before.spells.row(key)))
      and (before.interruptions.row(key) is none
        or identical(@interruptions.row(key), before.interruptions.row(key)))
  }
}

// A report from the cabinet `name` counts for each tray in it, and for no other.
spec fn is_passed_on(
  before: Tray?,
  after: Tray?,
  name: Str,
  report: Report,
  running: Program?,
) -> Bool {
  if before is some(was) and was.cabinet == name {
    after is some(tray)
      and tray.cabinet == name
      and tray.stages == was.stages
      and earns_what_is_shown(was, tray, report, running)
      and tray.counts_misses(was, :day, report, running)
      and tray.counts_misses(was, :night, report, running)
      and tray.counts_stalling(was, report, running)
  } else {
    identical(after, before)
  }
}
