// Decides which trays have to move, and where to. Each of these layers calls the next:
// - `plan` turns a draft into the four lists.
// - `best_draft` weighs keeping the last list's places against rescuing more trays.
// - `draft_without_needless_moves` drafts again while an old move has lost its cause.
// - `draft_in_one_pass` finds the trays that have to move, and books each a place if it can.
part planner/draft, planner/one_pass, planner/placing, planner/diverging, planner/give_way
part planner/delays, planner/terms, planner/proofs

import json { Json }
import ./cabinet { Cabinet }
import ./climate { is_within, Program, Ranges }
import ./room { Condition, Room }
import ./tray { Summary }

// A cabinet and the trays in it.
pub data Site { name: Text, cabinet: Cabinet, trays: List<Summary> }

// The places that the last list reserved: a cabinet's name for each tray's label.
pub type Reservations = Map<Text, Text>

// Where a draft tries to send each tray first: a site's position for each tray's label. These start
// as the reservations, and differ once a move is dropped or gives way.
type Preferences = Map<Text, Size>

pub type Reason = cabinet_not_working | no_shared_program | needs_not_met | on_bench | finished

// A null stands for the bench in `from`, and for no cabinet in `to`.
pub data Move { tray: Text, from: Text?, to: Text?, reason: Reason }
pub Move is Json { writes_null = true }

pub data Plan is Json {
  moves: List<Move>,     // from cabinets first, and then from the bench
  stranded: List<Move>,  // These have to move, but no cabinet can take them.
  take_out: List<Move>,  // These have finished.
  delayed: List<Move>,   // These keep their places in cabinets that can't take them yet.
}

// Nothing calls this. Its claim is that an earlier list never leaves more trays stranded in
// cabinets that aren't working.
pub fn strands_no_more(
  sites: [Site],
  bench: [Summary],
  reserved: Reservations,
  now: Moment,
) -> ProofOnly<Bool> {
  proved require sites.all_distinct(site => site.name) and not reserved.is_empty()
  claim result

  (made, afresh) = (plan(sites, bench, reserved, now), plan(sites, bench, Map(), now))
  proof_only(made.unrescued() <= afresh.unrescued())
}

// Sorts the steps of the best draft into the lists that a technician gets.
pub fn plan(sites: [Site], bench: [Summary], reserved: Reservations, now: Moment) -> Plan {
  proved require sites.all_distinct(site => site.name)

  // The trays that are leaving a cabinet are counted too, so the order of the moves doesn't matter.
  claim every site in sites {
    arriving = result.moves.count(move => move.to == site.name)
    waiting = result.delayed.count(move => move.to == site.name)
    (if site.cabinet.is_an_hour_away() { arriving == 0 } else { waiting == 0 })
      and (arriving + waiting == 0
        or (site.cabinet.status(now) == :working
          and site.trays.size + arriving + waiting <= site.cabinet.places))
  }

  claim every move in result.moves {
    any site in sites { move.to == site.name }
  }

  claim every move in result.delayed {
    reserved.get(move.tray) == move.to and any site in sites { move.to == site.name }
  }

  // No tray that has to move is left off the list.
  claim every tray in bench { result.has_to_move(tray.label) }
  claim every site in sites {
    every tray in site.trays {
      if tray.is_finished {
        any job in result.take_out { job.tray == tray.label }
      } else if is_in_trouble(tray, site, now) {
        result.has_to_move(tray.label)
      }
    }
  }

  // Each cabinet has a program that suits both the trays that stay and those that it expects.
  claim every site in sites {
    any program: Program {
      can_run(site.cabinet, program)
        and result.leaves_suited(site, program)
        and suits_moves(program, result.moves, site, sites, bench)
        and suits_moves(program, result.delayed, site, sites, bench)
    }
  }

  // `strands_no_more` rests on this.
  claim result.unrescued() == best_draft(sites, bench, reserved, now).unrescued()

  draft = best_draft(sites, bench, reserved, now)
  steps = draft.steps
  made = Plan {
    moves: described(
      sites,
      steps.filter(step => step.to is not none and not step.is_delayed(sites)),
    ),
    stranded: described(sites, steps.filter(step => step.to is none)),
    take_out: sites.flat_map(site => finished(site)),
    delayed: described(sites, steps.filter(step => step.is_delayed(sites))),
  }

  prove every at, site in sites {
    sent = if site.cabinet.is_an_hour_away() { 0 } else { sent_to(steps, at) }
    made.moves.count(move => move.to == site.name) == sent
  }

  prove every at, site in sites {
    sent = if site.cabinet.is_an_hour_away() { sent_to(steps, at) } else { 0 }
    made.delayed.count(move => move.to == site.name) == sent
  }

  // This step only makes the proof quicker.
  prove every site in sites {
    every job in finished(site) { made.take_out.has(job) }
  }

  prove every label: Text {
    if lists(steps, label) { made.has_to_move(label) }
  }

  prove every at, site in sites {
    every program: Program {
      if suits_sent(program, steps, at) {
        suits_moves(program, made.moves, site, sites, bench)
          and suits_moves(program, made.delayed, site, sites, bench)
      }
    }
  }

  made
}

fn described(sites: [Site], steps: [Step]) -> List<Move> {
  steps.map(step => Move {
    tray: step.leaver.tray.label,
    from: step.leaver.site.map(at => copy sites[at].name),
    to: step.to.map(at => copy sites[at].name),
    reason: step.leaver.reason,
  })
}

fn finished(site: Site) -> List<Move> {
  claim every tray in site.trays {
    if tray.is_finished {
      any job in result { job.tray == tray.label }
    }
  }

  site.trays
    .filter(tray => tray.is_finished)
    .map(tray => Move { tray: tray.label, from: site.name, to: none, reason: :finished })
}

// ## Choosing a draft

// Keeps the `reserved` places, unless that would strand more trays in cabinets that aren't working
// than a fresh draft would. Some moves then give way.
fn best_draft(sites: [Site], bench: [Summary], reserved: Reservations, now: Moment) -> Draft {
  claim result.is_complete(sites, bench, now)
  claim identical(result.reserved, reserved) or result.reserved.is_empty()
  claim if reserved.is_empty() {
    result.unrescued() == fresh_draft(sites, bench, now).unrescued()
  } else {
    result.unrescued() == 0 or result.unrescued() <= fresh_draft(sites, bench, now).unrescued()
  }

  if reserved.is_empty() { return fresh_draft(sites, bench, now) }
  as_reserved = positions(sites, reserved)
  kept = draft_without_needless_moves(sites, bench, reserved, as_reserved, now)
  if kept.unrescued() == 0 { return kept }
  fresh = fresh_draft(sites, bench, now)
  if kept.unrescued() <= fresh.unrescued() { return kept }

  // The proof doesn't follow `give_way`, so its proposal is checked.
  revised =
    draft_without_needless_moves(sites, bench, reserved, give_way(kept, fresh, as_reserved), now)
  if revised.unrescued() <= fresh.unrescued() { revised } else { fresh }
}

// Replaces each cabinet's name with its position.
fn positions(sites: [Site], reserved: Reservations) -> Preferences {
  var by_name = Map<Text, Size>(), found = Map<Text, Size>()
  for at, site in sites { by_name[site.name] = at }
  for label, name in reserved {
    found[label] = by_name.get(name) else panic("a reserved cabinet exists")
  }

  found
}

// A draft borrows its reservations, so a fresh one needs an empty map that outlives the call.
const nothing_reserved = Map<Text, Text>()

// Plans as if there had been no list before.
fn fresh_draft(sites: [Site], bench: [Summary], now: Moment) -> Draft {
  claim result.is_complete(sites, bench, now) and result.reserved.is_empty()

  draft_in_one_pass(sites, bench, nothing_reserved, preferred: Map(), now: now)
}

// ## Dropping needless moves

// A move can outlast its cause, as when an outage ends, or the tray that was in the way finishes.
// This drafts again, without its preferences for any cabinet that has such a move.
fn draft_without_needless_moves(
  sites: [Site],
  bench: [Summary],
  reserved: Reservations,
  preferred: Preferences,
  now: Moment,
) -> Draft {
  from sites, bench, reserved
  decreases preferred.size
  claim result.is_complete(sites, bench, now) and identical(result.reserved, reserved)

  draft = draft_in_one_pass(sites, bench, reserved, preferred, now)
  needed = draft.without_needless(preferred)
  if needed.size >= preferred.size { return draft }

  // allow(deep-input): each round drops a whole cabinet's moves, so there's one per cabinet at most.
  draft_without_needless_moves(sites, bench, reserved, needed, now)
}

// Returns `preferred`, without the trays of any cabinet that this draft gives a needless move.
fn Draft.without_needless(self, preferred: Preferences) -> Preferences {
  var needed = preferred
  for from, steps in @steps.group_by(step => step.leaver.site) {
    at = from else continue
    if @rooms[at].condition() == :diverged and has_needless_move(@sites[at], steps) {
      for tray in @sites[at].trays { _ = needed.swap_remove(tray.label) }
    }
  }

  needed
}

// Whether these steps move a tray that could stay with those that they leave in a diverged cabinet.
fn has_needless_move(site: Site, steps: [Step]) -> Bool {
  listed = Set.of(steps.map(step => step.leaver.tray.label))
  moved = steps.filter(step => step.to is not none).map(step => step.leaver.tray)
  growing = site.trays.filter(tray => not tray.is_finished)
  staying = growing.filter(tray => not tray.is_stalled and not listed.has(tray.label))
  shared = site.shared_by(staying) else return false

  // A cabinet may keep its program for a tray that's left there, and send away all that it doesn't
  // suit.
  may_keep_program = moved.size < growing.size and site.shared_by(growing) is none
  moved.any(
    tray => not tray.is_stalled
      and shared.overlap(tray.needs) is not none
      and (site.cabinet.suits(tray.needs) or not may_keep_program)
  )
}
