// One pass over the bank, which lists each tray that has to move, the most urgent first.
part of planner

fn draft_in_one_pass(
  sites: [Site],
  bench: [Summary],
  reserved: Reservations,
  preferred: Preferences,
  now: Moment,
) -> Draft {
  from sites, bench, reserved
  claim result.is_complete(sites, bench, now) and identical(result.reserved, reserved)

  var draft = Draft(sites, bench, reserved, now)
  draft.close_unsettled(preferred)

  undecided = draft.send_preferred_from_cabinets(preferred)
  draft.place(draft.gather(undecided, :not_working))
  left_behind = draft.separate_all(undecided)

  // All of these have stalled.
  draft.place(draft.gather(undecided, :sound) + left_behind)

  // The bench comes last, even for places that were reserved for it.
  waiting = bench.map(tray => Leaver { tray, site: none, reason: :on_bench })
  draft.place(draft.send_preferred(waiting, preferred))
  prove every at in 0..sites.size { draft.leaves_a_program(at) } by {
    separated_has_program(draft, at)
  }

  draft
}

// Why a tray would leave its room, or none if it stays. Only some of a diverged room's trays will
// have to, and `separate` decides which.
fn reason_to_leave(tray: Summary, room: Room) -> Reason? {
  if tray.is_finished { return none }
  if not room.is_working { return :cabinet_not_working }
  if tray.is_stalled { return :needs_not_met }
  if room.has_diverged { return :no_shared_program }
  none
}

// Sends trays that may have to leave their cabinets to their preferred refuges. Returns the
// others, site by site.
fn Draft.send_preferred_from_cabinets(edit self, preferred: Preferences) -> List<List<Leaver>> {
  claim @extends(old self) and result.size == @sites.size
  claim every at in 0..@sites.size { @accounts_for(at, result[at]) and @knows(result[at]) }

  var undecided = List<List<Leaver>>()
  for at, site in @sites {
    invariant @extends(old self) and undecided.size == at
    invariant every done in 0..at {
      @accounts_for(done, undecided[done]) and @knows(undecided[done])
    }

    leavers = site.trays.filter_map(tray => {
      reason_to_leave(tray, @rooms[at]).map(reason => Leaver { tray, site: at, reason })
    })

    undecided.push(@send_preferred(leavers, preferred))
  }

  undecided
}

// Returns the undecided trays of the sites that are in this condition.
fn Draft.gather(self, undecided: [List<Leaver>], condition: Condition) -> List<Leaver> {
  proved require every leavers in undecided { @knows(leavers) }
  claim @knows(result)
  claim every at, leavers in undecided {
    if at < @rooms.size and @rooms[at].condition() == condition {
      every leaver in leavers { result.has(leaver) }
    }
  }

  var found = List<Leaver>()
  for at, leavers in undecided {
    if @rooms[at].condition() == condition { found.extend(leavers) }
  }

  found
}

// Sends trays to their preferred refuges, if they can still go there, since someone may be working
// from the last list. Returns the others.
fn Draft.send_preferred(edit self, leavers: [Leaver], preferred: Preferences) -> List<Leaver> {
  proved require @knows(leavers)
  claim @extends(old self) and @knows(result)
  claim every leaver in leavers { lists(@steps, leaver.tray.label) or result.has(leaver) }

  var others = List<Leaver>()
  for leaver in leavers {
    if not (preferred.get(leaver.tray.label) is some(to) and @send(leaver, to)) {
      others.push(leaver)
    }
  }

  others
}
