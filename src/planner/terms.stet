// The terms that `plan`'s claims use. None of this runs.
part of planner

// A stranded or delayed tray counts as one that has to move, and not as one that stays.
pub spec fn Plan.has_to_move(self, label: Str) -> Bool {
  (any move in @moves { move.tray == label })
    or (any move in @stranded { move.tray == label })
    or (any move in @delayed { move.tray == label })
}

pub spec fn is_in_trouble(tray: Summary, site: Site, now: Moment) -> Bool {
  not tray.is_finished and (tray.is_stalled or site.cabinet.status(now) != :working)
}

pub spec fn can_run(cabinet: Cabinet, program: Program) -> Bool {
  is_within(program, cabinet.limits) or cabinet.program == program
}

pub spec fn Plan.leaves_suited(self, site: Site, program: Program) -> Bool {
  every tray in site.trays {
    tray.is_finished or @has_to_move(tray.label) or is_within(program, tray.needs)
  }
}

pub spec fn is_known(tray: Summary, sites: [Site], bench: [Summary]) -> Bool {
  bench.has(tray) or any site in sites { site.trays.has(tray) }
}

pub spec fn is_suited(label: Str, program: Program, sites: [Site], bench: [Summary]) -> Bool {
  any tray: Summary {
    is_known(tray, sites, bench) and tray.label == label and is_within(program, tray.needs)
  }
}

pub spec fn suits_moves(
  program: Program,
  moves: [Move],
  to: Site,
  sites: [Site],
  bench: [Summary],
) -> Bool {
  every move in moves {
    if move.to == to.name { is_suited(move.tray, program, sites, bench) }
  }
}

spec fn Plan.unrescued(self) -> Int { @stranded.count(move => move.reason == :cabinet_not_working) }
