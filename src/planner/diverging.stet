// What becomes of a cabinet whose trays have diverged, so that no program suits them all.
part of planner

// Returns the programs that a cabinet could run for these trays.
fn Site.shared_by(self, trays: [Summary]) -> Ranges? {
  climate.common_ranges(@cabinet.limits, trays.map(tray => tray.needs))
}

// ## Whether it can be a refuge

// A cabinet whose trays have diverged offers only the program that it has now. So it can't be a
// refuge if it might give that up partway through the list.
fn Draft.close_unsettled(edit self, preferred: Preferences) {
  claim @extends(old self)

  for at, site in @sites {
    if not @rooms[at].has_diverged { continue }
    staying =
      site.trays.filter(tray => site.cabinet.suits(tray.needs) and not @may_leave(tray, preferred))
    if not holds_program(site, staying) { @close(at) }
  }
}

// Whether a tray may be listed, although its cabinet is working and its program suits the tray.
// `separate` can list it too, but only by closing a room that has no bookings.
fn Draft.may_leave(self, tray: Summary, preferred: Preferences) -> Bool {
  tray.is_finished
    or tray.is_stalled
    or (preferred.get(tray.label) is some(to) and @can_send(tray, to))
}

// Whether the trays that are `staying` leave a cabinet no new program to run, until the last tray
// that its old one doesn't suit has gone.
fn holds_program(site: Site, staying: [Summary]) -> Bool {
  if staying.is_empty() { return false }
  shared = site.shared_by(staying) else return false
  site.trays.all(tray => site.cabinet.suits(tray.needs) or shared.overlap(tray.needs) is none)
}

// ## Which of its trays leave

// Separates the trays in each cabinet where they have diverged. Returns those that could stay for
// that, but have stalled.
fn Draft.separate_all(edit self, undecided: [List<Leaver>]) -> List<Leaver> {
  require undecided.size == @rooms.size
  proved require every at, leavers in undecided { @accounts_for(at, leavers) and @knows(leavers) }
  claim @extends(old self) and @knows(result)
  claim every at in 0..@sites.size {
    if @rooms[at].is_working { @is_separated(at) }
  }

  claim every at, leavers in undecided {
    if @rooms[at].condition() == :diverged { covers_stalled(@steps, result, leavers) }
  }

  var stalled = List<Leaver>()
  for at, leavers in undecided {
    invariant @extends(old self) and @knows(stalled)
    invariant every done in 0..at {
      if @rooms[done].condition() == :diverged { covers_stalled(@steps, stalled, undecided[done]) }
    }

    if @rooms[at].condition() == :diverged { stalled.append(only_stalled(@separate(at, leavers))) }
  }

  stalled
}

fn only_stalled(trays: [Leaver]) -> List<Leaver> {
  claim every leaver in trays {
    if leaver.tray.is_stalled { includes(result, leaver.tray) }
  }

  trays.filter(leaver => leaver.tray.is_stalled)
}

// Moves enough of a cabinet's trays for the rest to share a program. Either the trays that its
// program doesn't suit leave, or they stay and the cabinet changes over to them. Returns
// those that stay.
fn Draft.separate(edit self, at: Size, trays: [Leaver]) -> List<Leaver> {
  proved require at < @sites.size and @accounts_for(at, trays) and @knows(trays)
  proved require @rooms[at].condition() == :diverged
  claim @extends(old self) and @knows(result) and @is_separated(at)
  claim every leaver in trays { lists(@steps, leaver.tray.label) or result.has(leaver) }

  cabinet = @sites[at].cabinet
  suited = trays.filter(leaver => cabinet.suits(leaver.tray.needs))
  unsuited = trays.filter(leaver => not cabinet.suits(leaver.tray.needs))
  var best = @tried(unsuited)

  // A tray that's on its way in counts on the program that the cabinet has now.
  if @rooms[at].booked == 0 {
    // It's never given over to a tray that has stalled, since that's leaving.
    favored_first = (commonest_first(unsuited) + suited).sorted_by(leaver => leaver.tray.is_stalled)
    changeover = @changed_over(at, favored_first)
    prove every leaver in trays { favored_first.has(leaver) }
    prove every program: Program {
      if every leaver in favored_first {
        lists(changeover.steps, leaver.tray.label) or is_within(program, leaver.tray.needs)
      } {
        suits_unlisted(program, @sites[at], @steps + changeover.steps)
      }
    }

    is_shorter = changeover.extra_moves() < best.extra_moves()
    if changeover.places_all() and (is_shorter or not best.places_all()) { best = changeover }
  }

  leaving = Set.of(best.steps.map(step => step.leaver.tray.label))
  @rooms = best.rooms
  @steps.append(best.steps)
  trays.filter(leaver => not leaving.has(leaver.tray.label))
}

// Returns what it would do to give a cabinet over to the first of these trays, and to as many of
// the rest as can share a program with it.
fn Draft.changed_over(self, at: Size, trays: [Leaver]) -> Draft {
  proved require at < @sites.size and @knows(trays)
  claim result.is_trial_of(self) and result.rooms[at].window is none
  claim any program: Program {
    is_within(program, @sites[at].cabinet.limits) and every leaver in trays {
      lists(result.steps, leaver.tray.label) or is_within(program, leaver.tray.needs)
    }
  }

  var trial = @tried(misfits(@sites[at].cabinet.limits, trays))
  trial.close(at)
  trial
}

// Returns what placing these trays would do, with just their steps.
fn Draft.tried(self, leavers: [Leaver]) -> Draft {
  from self
  proved require @knows(leavers)
  claim result.is_trial_of(self)
  claim every leaver in leavers { lists(result.steps, leaver.tray.label) }

  var trial = @trial()
  trial.place(leavers)
  trial
}

// A tray that has stalled leaves in any case, so it isn't counted.
fn Draft.extra_moves(self) -> Int { @steps.count(step => not step.leaver.tray.is_stalled) }

fn Draft.places_all(self) -> Bool { @steps.all(step => step.to is not none) }

// Returns the trays that can't share a program with those before them that stay.
fn misfits(limits: Ranges, trays: [Leaver]) -> List<Leaver> {
  claim every leaver in result { trays.has(leaver) }
  claim any program: Program {
    is_within(program, limits)
      and every leaver in trays { result.has(leaver) or is_within(program, leaver.tray.needs) }
  }

  var shared = limits, found = List<Leaver>()
  for at, leaver in trays {
    invariant every program: Program {
      if is_within(program, shared) {
        is_within(program, limits)
          and every done in trays[..at] { found.has(done) or is_within(program, done.tray.needs) }
      }
    }

    if shared.overlap(leaver.tray.needs) is some(narrower) {
      shared = narrower
    } else {
      found.push(leaver)
    }
  }

  prove is_within(shared.middle(), shared)
  found
}

fn commonest_first(trays: [Leaver]) -> List<Leaver> {
  claim every leaver: Leaver { result.has(leaver) == trays.has(leaver) }

  var counts = Map<Ranges, Int>()
  for leaver in trays { counts.increment(leaver.tray.needs) }
  trays.sorted_by(leaver => -counts[leaver.tray.needs])
}
