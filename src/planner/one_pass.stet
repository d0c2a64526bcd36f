// One pass over the bank, which lists each tray that has to move, the most urgent first.
part of planner

fn decide(
  sites: [Site],
  bench: [Summary],
  earlier: Map<Text, Text>,
  reserved: Map<Text, Text>,
  now: Moment,
) -> Draft {
  from sites, bench, reserved
  claim identical(result.sites, sites) and identical(result.bench, bench)
  claim identical(result.reserved, reserved) and result.now == now and result.before == []
  claim every tray in bench { lists(result.steps, tray.label) }
  claim every site in sites {
    every tray in site.trays {
      if is_in_trouble(tray, site, now) { lists(result.steps, tray.label) }
    }
  }

  claim every at, site in sites {
    any program: Program {
      can_run(site.cabinet, program)
        and suits_unlisted(program, site, result.steps)
        and suits_sent(program, result.steps, at)
    }
  } by {
    separated_has_program(result, at)
  }

  var draft = Draft(sites, bench, reserved, now)
  promised = positions(sites, earlier)
  draft.close_unsettled(promised)

  undecided = draft.keep_promises(promised)
  draft.place(draft.gather(undecided, :cabinet_not_working))
  left_behind = draft.separate_all(undecided)
  draft.place(draft.gather(undecided, :needs_not_met) + left_behind)

  // The bench comes last, even for places that it was promised.
  waiting = bench.map(tray => Leaver { tray, site: none, reason: :on_bench })
  draft.place(draft.keep(waiting, promised))
  draft
}

// Why a tray would have to leave this room.
fn reason_to_leave(room: Room) -> Reason {
  if not room.is_working {
    :cabinet_not_working
  } else if room.has_diverged {
    :no_shared_program
  } else {
    :needs_not_met
  }
}

// Sends trays that may have to leave their cabinets where the last plan did. Returns the others,
// site by site.
fn Draft.keep_promises(edit self, promised: Map<Text, Size>) -> List<List<Leaver>> {
  claim @extends(old self) and result.size == @sites.size
  claim every at in 0..@sites.size { @accounts_for(at, result[at]) and @knows(result[at]) }

  var undecided = List<List<Leaver>>()
  for at, site in @sites {
    invariant @extends(old self) and undecided.size == at
    invariant every done in 0..at {
      @accounts_for(done, undecided[done]) and @knows(undecided[done])
    }

    reason = reason_to_leave(@rooms[at])
    stalled_reason = if reason == :no_shared_program { :needs_not_met } else { reason }
    leavers = site.trays
      .filter(tray => not tray.is_finished and (tray.is_stalled or reason != :needs_not_met))
      .map(tray => Leaver {
        tray,
        site: at,
        reason: if tray.is_stalled { stalled_reason } else { reason },
      })

    undecided.push(@keep(leavers, promised))
  }

  undecided
}

// Returns the undecided trays of the sites that have this reason.
fn Draft.gather(self, undecided: [List<Leaver>], reason: Reason) -> List<Leaver> {
  proved require every leavers in undecided { @knows(leavers) }
  claim @knows(result)
  claim every at, leavers in undecided {
    if at < @rooms.size and reason_to_leave(@rooms[at]) == reason {
      every leaver in leavers { result.has(leaver) }
    }
  }

  var found = List<Leaver>()
  for at, leavers in undecided {
    if reason_to_leave(@rooms[at]) == reason { found.extend(leavers) }
  }

  found
}

// Sends trays where the last plan did, if they can still go there, since someone may be working
// from that list. Returns the others.
fn Draft.keep(edit self, leavers: [Leaver], promised: Map<Text, Size>) -> List<Leaver> {
  proved require @knows(leavers)
  claim @extends(old self) and @knows(result)
  claim every leaver in leavers { lists(@steps, leaver.tray.label) or result.has(leaver) }

  var others = List<Leaver>()
  for leaver in leavers {
    if not (promised.get(leaver.tray.label) is some(to) and @send(leaver, to)) {
      others.push(leaver)
    }
  }

  others
}
