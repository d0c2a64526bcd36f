// What the planner's stages claim to one another, on the way to `plan`'s claims. None of this runs.
part of planner

spec fn Draft.knows(self, leavers: [Leaver]) -> Bool {
  every leaver in leavers { is_known(leaver.tray, @sites, @bench) }
}

spec fn lists(steps: [Step], label: Str) -> Bool {
  any step in steps { step.leaver.tray.label == label }
}

spec fn includes(leavers: [Leaver], tray: Summary) -> Bool {
  any leaver in leavers { leaver.tray == tray }
}

// Every tray in trouble is listed, and every cabinet is left a program.
spec fn Draft.is_complete(self, sites: [Site], bench: [Summary], now: Moment) -> Bool {
  identical(@sites, sites)
    and identical(@bench, bench)
    and @now == now
    and @before == []
    and (every tray in bench { lists(@steps, tray.label) })
    and (every site in sites {
      every tray in site.trays {
        if is_in_trouble(tray, site, now) { lists(@steps, tray.label) }
      }
    })
    and every at in 0..sites.size { @leaves_a_program(at) }
}

// A cabinet can run a program that suits both the trays that stay and those that are sent there.
spec fn Draft.leaves_a_program(self, at: Int) -> Bool {
  require 0 <= at < @sites.size

  any program: Program {
    can_run(@sites[at].cabinet, program)
      and suits_unlisted(program, @sites[at], @steps)
      and suits_sent(program, @steps, at)
  }
}

// A draft only grows: a tray stays listed, and a room stays closed.
spec fn Draft.extends(self, earlier: Draft) -> Bool {
  @follows(earlier) and @before == earlier.before and every label: Text {
    if lists(earlier.steps, label) { lists(@steps, label) }
  }
}

spec fn Draft.is_trial_of(self, draft: Draft) -> Bool {
  @follows(draft) and @before == draft.before + draft.steps
}

spec fn Draft.follows(self, earlier: Draft) -> Bool {
  identical(@sites, earlier.sites)
    and identical(@bench, earlier.bench)
    and identical(@reserved, earlier.reserved)
    and @now == earlier.now
    and @rooms.size == earlier.rooms.size
    and every at, room in @rooms {
      room.has_diverged == earlier.rooms[at].has_diverged
        and room.is_working == earlier.rooms[at].is_working
        and (earlier.rooms[at].window is not none or room.window is none)
    }
}

// Each tray that may have to leave a site is listed, or is still to be decided.
spec fn Draft.accounts_for(self, at: Int, undecided: [Leaver]) -> Bool {
  require 0 <= at < @sites.size

  every tray in @sites[at].trays {
    if not tray.is_finished and (tray.is_stalled or @rooms[at].condition() != :sound) {
      lists(@steps, tray.label) or includes(undecided, tray)
    }
  }
}

spec fn covers_stalled(steps: [Step], stalled: [Leaver], leavers: [Leaver]) -> Bool {
  every leaver in leavers {
    if leaver.tray.is_stalled {
      lists(steps, leaver.tray.label) or includes(stalled, leaver.tray)
    }
  }
}

spec fn suits_unlisted(program: Program, site: Site, steps: [Step]) -> Bool {
  every tray in site.trays {
    tray.is_finished or lists(steps, tray.label) or is_within(program, tray.needs)
  }
}

// If a cabinet's trays have diverged, either those that stay are suited by the program that it has,
// or it's changing over to another, and takes no more.
spec fn Draft.is_separated(self, at: Int) -> Bool {
  require 0 <= at < @sites.size

  site = @sites[at]
  not @rooms[at].has_diverged
    or (every tray in site.trays {
      tray.is_finished or lists(@steps, tray.label) or site.cabinet.suits(tray.needs)
    })
    or (@rooms[at].window is none and any program: Program {
      is_within(program, site.cabinet.limits) and suits_unlisted(program, site, @steps)
    })
}

proof fn separated_has_program(draft: Draft, at: Int) {
  require 0 <= at < draft.sites.size, draft.is_separated(at)
  claim draft.leaves_a_program(at)

  site = draft.sites[at]
  if draft.rooms[at].window is some(window) {
    prove draft.rooms[at].offers(window.middle())
  } else {
    prove can_run(site.cabinet, site.cabinet.program else site.cabinet.limits.middle())
  }
}
