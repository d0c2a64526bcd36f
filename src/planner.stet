// Decides which trays have to move, and where to.
part planner/draft, planner/one_pass, planner/placing, planner/diverging, planner/give_way
part planner/terms, planner/proofs

import json { Json }
import ./cabinet { Cabinet }
import ./climate { is_within, Program, Ranges }
import ./room { Room }
import ./tray { Summary }

// A cabinet and the trays in it.
pub data Site { name: Text, cabinet: Cabinet, trays: List<Summary> }

pub type Reason = cabinet_not_working | no_shared_program | needs_not_met | on_bench | finished

// A null stands for the bench in `from`, and for no cabinet in `to`.
pub data Move { tray: Text, from: Text?, to: Text?, reason: Reason }
pub Move is Json { writes_null = true }

pub data Plan is Json {
  moves: List<Move>,     // from cabinets first, and then from the bench
  stranded: List<Move>,  // These have to move, but no cabinet can take them.
  take_out: List<Move>,  // These have finished.
  delayed: List<Move>,   // These keep their places in cabinets that can't take them yet.
}

// Nothing calls this. Its claim is that an earlier list never leaves more trays stranded in
// cabinets that aren't working.
pub fn strands_no_more(
  sites: [Site],
  bench: [Summary],
  earlier: Map<Text, Text>,
  now: Moment,
) -> ProofOnly<Bool> {
  proved require sites.all_distinct(site => site.name) and not earlier.is_empty()
  claim result

  (made, afresh) = (plan(sites, bench, earlier, now), plan(sites, bench, Map(), now))
  proof_only(made.unrescued() <= afresh.unrescued())
}

// `earlier` has the cabinet that the last plan sent each tray to.
pub fn plan(sites: [Site], bench: [Summary], earlier: Map<Text, Text>, now: Moment) -> Plan {
  proved require sites.all_distinct(site => site.name)

  // The trays that are leaving a cabinet are counted too, so the order of the moves doesn't matter.
  claim every site in sites {
    arriving = result.moves.count(move => move.to == site.name)
    waiting = result.delayed.count(move => move.to == site.name)
    (if site.cabinet.is_an_hour_away() { arriving == 0 } else { waiting == 0 })
      and (arriving + waiting == 0
        or (site.cabinet.status(now) == :working
          and site.trays.size + arriving + waiting <= site.cabinet.places))
  }

  claim every move in result.moves {
    any site in sites { move.to == site.name }
  }

  claim every move in result.delayed {
    earlier.get(move.tray) == move.to and any site in sites { move.to == site.name }
  }

  // No tray that has to move is left off the list.
  claim every tray in bench { result.has_to_move(tray.label) }
  claim every site in sites {
    every tray in site.trays {
      if tray.is_finished {
        any job in result.take_out { job.tray == tray.label }
      } else if is_in_trouble(tray, site, now) {
        result.has_to_move(tray.label)
      }
    }
  }

  // Each cabinet has a program that suits both the trays that stay and those that it expects.
  claim every site in sites {
    any program: Program {
      can_run(site.cabinet, program)
        and result.leaves_suited(site, program)
        and suits_moves(program, result.moves, site, sites, bench)
        and suits_moves(program, result.delayed, site, sites, bench)
    }
  }

  // `strands_no_more` rests on this.
  claim result.unrescued() == choose(sites, bench, earlier, now).unrescued()

  draft = choose(sites, bench, earlier, now)
  steps = draft.steps
  made = Plan {
    moves: described(
      sites,
      steps.filter(step => step.to is not none and not step.is_delayed(sites)),
    ),
    stranded: described(sites, steps.filter(step => step.to is none)),
    take_out: sites.flat_map(site => finished(site)),
    delayed: described(sites, steps.filter(step => step.is_delayed(sites))),
  }

  prove every at, site in sites {
    sent = if site.cabinet.is_an_hour_away() { 0 } else { sent_to(steps, at) }
    made.moves.count(move => move.to == site.name) == sent
  }

  prove every at, site in sites {
    sent = if site.cabinet.is_an_hour_away() { sent_to(steps, at) } else { 0 }
    made.delayed.count(move => move.to == site.name) == sent
  }

  // This step only makes the proof quicker.
  prove every site in sites {
    every job in finished(site) { made.take_out.has(job) }
  }

  prove every label: Text {
    if lists(steps, label) { made.has_to_move(label) }
  }

  prove every at, site in sites {
    every program: Program {
      if suits_sent(program, steps, at) {
        suits_moves(program, made.moves, site, sites, bench)
          and suits_moves(program, made.delayed, site, sites, bench)
      }
    }
  }

  made
}

const nothing_reserved = Map<Text, Text>()

// Keeps the `earlier` destinations, unless that would strand more trays in cabinets that aren't
// working than a first list would.
fn choose(sites: [Site], bench: [Summary], earlier: Map<Text, Text>, now: Moment) -> Draft {
  claim result.is_complete(sites, bench, now)
  claim identical(result.reserved, earlier) or result.reserved.is_empty()
  claim if earlier.is_empty() {
    result.unrescued() == settle(sites, bench, earlier, earlier, now).unrescued()
  } else {
    result.unrescued() == 0
      or result.unrescued() <= settle(sites, bench, Map(), Map(), now).unrescued()
  }

  kept = settle(sites, bench, earlier, earlier, now)
  if earlier.is_empty() or kept.unrescued() == 0 { return kept }
  fresh = settle(sites, bench, Map(), nothing_reserved, now)
  if kept.unrescued() <= fresh.unrescued() { return kept }

  // The proof doesn't follow `give_way`, so its proposal is checked.
  revised = settle(sites, bench, give_way(kept, fresh, earlier), earlier, now)
  if revised.unrescued() <= fresh.unrescued() { revised } else { fresh }
}

fn Step.is_rescue(self) -> Bool { @leaver.reason == :cabinet_not_working }

fn Step.is_delayed(self, sites: [Site]) -> Bool {
  @to is some(at) and sites[at].cabinet.is_an_hour_away()
}

fn Draft.unrescued(self) -> Int { @steps.count(step => step.is_rescue() and step.to is none) }

// Keeps those of the `earlier` moves that still have a cause. `reserved` has all of the last list's
// destinations, even those that have been dropped from `earlier` to be planned afresh.
fn settle(
  sites: [Site],
  bench: [Summary],
  earlier: Map<Text, Text>,
  reserved: Map<Text, Text>,
  now: Moment,
) -> Draft {
  from sites, bench, reserved
  decreases earlier.size
  claim result.is_complete(sites, bench, now) and identical(result.reserved, reserved)

  draft = decide(sites, bench, earlier, reserved, now)
  current = draft.without_outdated(earlier)

  // allow(deep-input): each round drops a whole cabinet's moves, so there's one per cabinet at most.
  if current.size < earlier.size { settle(sites, bench, current, reserved, now) } else { draft }
}

// A move can outlast its cause, as when an outage ends, or the tray that was in the way finishes.
// Returns the `earlier` destinations, apart from those of any cabinet that has such a move.
fn Draft.without_outdated(self, earlier: Map<Text, Text>) -> Map<Text, Text> {
  var current = earlier
  for from, steps in @steps.group_by(step => step.leaver.site) {
    at = from else continue
    if reason_to_leave(@rooms[at]) == :no_shared_program and has_needless_move(@sites[at], steps) {
      for tray in @sites[at].trays { _ = current.swap_remove(tray.label) }
    }
  }

  current
}

// Whether these steps move a tray that could stay with those that they leave in a diverged cabinet.
fn has_needless_move(site: Site, steps: [Step]) -> Bool {
  listed = Set.of(steps.map(step => step.leaver.tray.label))
  moved = steps.filter(step => step.to is not none).map(step => step.leaver.tray)
  growing = site.trays.filter(tray => not tray.is_finished)
  staying = growing.filter(tray => not tray.is_stalled and not listed.has(tray.label))
  shared = site.shared_by(staying) else return false

  // A cabinet may keep its program for a tray that's left there, and send away all that it doesn't
  // suit.
  may_keep_program = moved.size < growing.size and site.shared_by(growing) is none
  moved.any(
    tray => not tray.is_stalled
      and shared.overlap(tray.needs) is not none
      and (site.cabinet.suits(tray.needs) or not may_keep_program)
  )
}

fn described(sites: [Site], steps: [Step]) -> List<Move> {
  steps.map(step => Move {
    tray: step.leaver.tray.label,
    from: step.leaver.site.map(at => copy sites[at].name),
    to: step.to.map(at => copy sites[at].name),
    reason: step.leaver.reason,
  })
}

// Replaces each cabinet's name with its position.
fn positions(sites: [Site], destinations: Map<Text, Text>) -> Map<Text, Size> {
  var by_name = Map<Text, Size>(), found = Map<Text, Size>()
  for at, site in sites { by_name[site.name] = at }
  for label, name in destinations {
    found[label] = by_name.get(name) else panic("a reserved cabinet exists")
  }

  found
}

fn finished(site: Site) -> List<Move> {
  claim every tray in site.trays {
    if tray.is_finished {
      any job in result { job.tray == tray.label }
    }
  }

  site.trays
    .filter(tray => tray.is_finished)
    .map(tray => Move { tray: tray.label, from: site.name, to: none, reason: :finished })
}
